// Works out what's out of service. A SynchronousMachine goes out of service with its unit.
part of resolve

// Returns the ids of the equipment and the units that aren't clearly in service.
fn Resolver.find_outages(edit self) -> Set<Str> {
  claim @has_outages(result)

  units = @find_units()
  var outages = @find_stopped(Set.of(units.filter_map((_, unit) => unit)))
  spec stopped = outages
  for machine, unit in units {
    invariant every id, object in @files.objects {
      outages.has(id)
        == (stopped.has(id) or (not _rest.has(id) and not can_run(@files.objects, object)))
    }

    has_working_unit = unit is some(id) and not outages.has(id)
    if not has_working_unit { outages.add(machine) }
  }

  outages
}

// Returns the unit of each machine that names one. It's none if that reference is in doubt.
fn Resolver.find_units(edit self) -> Map<Str, Str?> {
  claim every _, object in @files.objects { @has_unit_of(result, object) }
  claim every id, _ in result { @files.objects.has(id) }

  files = @files
  var units = Map<Str, Str?>()
  for id, object in files.objects {
    invariant every other, past in files.objects {
      if _rest.has(other) { not units.has(other) } else { @has_unit_of(units, past) }
    }

    if object.placement(:unit) is :read and object.has(:unit) {
      units[id] = @follow(object, :unit, [:unknown])
    }
  }

  units
}

// Reads the flag of all equipment and of these units. A unit's is read just once, so a bad one is
// one fault however many machines share it.
fn Resolver.find_stopped(edit self, units: Set<Str>) -> Set<Str> {
  claim every _, object in @files.objects { @has_flag_of(units, result, object) }

  files = @files
  var stopped = Set<Str>()
  for id, object in files.objects {
    invariant every other, past in files.objects {
      if _rest.has(other) { not stopped.has(other) } else { @has_flag_of(units, stopped, past) }
    }

    is_wanted = @is_equipment(object) or (object.kind is :unknown and units.has(id))
    if is_wanted and not @read_flag(object, :in_service) { stopped.add(id) }
  }

  stopped
}
