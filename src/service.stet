// Works out what's out of service. A SynchronousMachine goes out of service with its unit.
part of resolve

// Returns the ids of the equipment and the units that aren't clearly in service.
fn Resolver.find_outages(edit self) -> Set<Str> {
  claim every id, object in @files.objects {
    if @is_equipment(object) {
      result.has(id) == not is_running(@files.objects, object)
        and (not @faults.is_empty() or has_sound_service(@files.objects, object))
    }
  }

  files = @files
  var outages = Set<Str>(), machines_by_unit = Map<Str, List<Str>>()
  for id, object in files.objects {
    if object.placement(:unit) is not :read or not object.has(:unit) { continue }
    match @follow(object, :unit, [:unknown]) {
      some(unit) => machines_by_unit.get_or_insert(unit, []).push(id)
      none => outages.add(id)
    }
  }

  // Each flag is read once, so a bad one is one fault however many machines share it.
  for id, object in files.objects {
    is_unit = object.kind is :unknown and machines_by_unit.has(id)
    if (is_unit or @is_equipment(object)) and not @read_flag(object, :in_service) {
      outages.add(id)
      if machines_by_unit.get(id) is some(machines) { outages.extend(machines) }
    }
  }

  outages
}
