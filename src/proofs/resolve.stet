// The terms in which a Resolver's methods say how far the work has got.
part of resolve

spec fn Resolver.is_defined(self, object: Object) -> Bool {
  @files.objects.get(object.id) == object
}

// If it isn't readable, there has been a fault.
spec fn Resolver.has_checked(self, object: Object) -> Bool {
  not @faults.is_empty() or is_readable(@files.objects, object)
}

spec fn Resolver.has_checked_all(self, kinds: [Kind]) -> Bool {
  every _, object in @files.objects {
    if kinds.has(object.kind) { @has_checked(object) }
  }
}

// If the files give it a voltage, that has been found.
spec fn Resolver.has_voltage_of(self, id: Text) -> Bool {
  every voltage: Kilovolts {
    if is_at(@files.objects, id, voltage) { @voltages.get(id) == voltage }
  }
}

spec fn Resolver.has_voltages_of(self, kind: Kind) -> Bool {
  every id, object in @files.objects {
    if object.kind == kind { @has_voltage_of(id) }
  }
}

spec fn Resolver.keeps_voltages(self, earlier: Map<Text, Kilovolts>) -> Bool {
  every id, voltage in earlier { @voltages.get(id) == voltage }
}

spec fn Resolver.has_end(self, owner: Text, at: Size) -> Bool {
  @ends.get(owner) is some(ends) and any end in ends { end.link == :at(at) }
}

spec fn Resolver.names_point(self, owner: Text, at: Size) -> Bool {
  @ends.get(owner) is some(ends) and any end in ends { end.link.named_point() == at }
}

spec fn Resolver.has_loose_end(self, owner: Text) -> Bool {
  @ends.get(owner) is some(ends) and any end in ends { end.link == :loose }
}

spec fn Resolver.terminal_count(self, owner: Text) -> Int { @ends.get(owner)?.size else 0 }

// None of these terminals has been counted twice, and none that's loose has been missed.
spec fn Resolver.has_counted(self, owner: Text, ids: [Str]) -> Bool {
  (@terminal_count(owner) < 1 or any a in 0..ids.size { @is_owned(ids[a], owner) })
    and (@terminal_count(owner) < 2 or any a in 0..ids.size {
      any b in 0..a { @is_owned(ids[a], owner) and @is_owned(ids[b], owner) }
    })
    and (@has_loose_end(owner) or every id in ids {
      if @is_owned(id, owner) { names_a_point(@files.objects, @files.objects[id]) }
    })
}

spec fn Resolver.is_owned(self, id: Str, owner: Text) -> Bool {
  @files.objects.get(id) is some(terminal) and is_terminal_of(terminal, owner)
}

// The ends that have been gathered for this equipment are those that the files give it.
spec fn Resolver.has_ends_of(self, owner: Text) -> Bool {
  (@terminal_count(owner) < 2 or @has_loose_end(owner) or has_both_ends(@files.objects, owner))
    and every at, point in @points {
      @has_end(owner, at) == has_terminal(@files.objects, owner, point.id)
        and @names_point(owner, at) == is_tied(@files.objects, owner, point.id)
    }
}

// If it's a closed switch with a missing end, there has been a fault.
spec fn Resolver.has_checked_ends(self, item: Equipment) -> Bool {
  item.role != :switch(:closed) or not @faults.is_empty() or has_both_ends(@files.objects, item.id)
}

// If it's a machine that names a unit, this says which, or there has been a fault.
spec fn Resolver.has_unit_of(self, units: Map<Str, Str?>, object: Object) -> Bool {
  match units.get(object.id) {
    none => not needs_unit(object)
    some(some(id)) => needs_unit(object)
      and refers_to(object, :unit, id)
      and @files.objects.get(id)?.kind == :unknown
    some(none) => needs_unit(object)
      and not @faults.is_empty()
      and every id, unit in @files.objects {
        not (refers_to(object, :unit, id) and unit.kind == :unknown)
      }
  }
}

// If it's equipment or one of these units, its own Equipment.inService has been read.
spec fn Resolver.has_flag_of(self, units: Set<Str>, stopped: Set<Str>, object: Object) -> Bool {
  if @is_equipment(object) or (object.kind == :unknown and units.has(object.id)) {
    stopped.has(object.id) == not all_say(object, :in_service, true)
      and (not @faults.is_empty() or is_settled(object, :in_service))
  }
}

// Just the equipment that can't run is among them. If that's in doubt, there has been a fault.
spec fn Resolver.has_outages(self, outages: Set<Str>) -> Bool {
  every id, object in @files.objects {
    if @is_equipment(object) {
      outages.has(id) == not is_running(@files.objects, object)
        and (not @faults.is_empty() or has_sound_service(@files.objects, object))
    }
  }
}
