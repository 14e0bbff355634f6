// What a catalog's objects say about the network. The claims on `resolve` are written in these
// terms, and share only `to_kilovolts` and where `cim.placement` reads a property with its code.
import ./catalog { Object, Value }
import ./cim { Kind, Property }
import ./grid { End, Equipment, Join, Kilovolts, Point, Role }
import ./switching { Trial }

pub spec fn is_given(object: Object, property: Property) -> Bool {
  any value in object.values { value.property == property }
}

spec fn spells(value: Value, truth: Bool) -> Bool {
  value.notation == :literal
    and if truth {
      value.text == "true" or value.text == "1"
    } else {
      value.text == "false" or value.text == "0"
    }
}

// No file says anything else, which is also so if none gives the flag.
pub spec fn all_say(object: Object, flag: Property, truth: Bool) -> Bool {
  every value in object.values {
    if value.property == flag { spells(value, truth) }
  }
}

pub spec fn is_machine(object: Object) -> Bool {
  object.kind == :source and object.class == "SynchronousMachine"
}

// No file gives it any other mode.
spec fn runs_as(object: Object, mode: Str) -> Bool {
  every value in object.values {
    if value.property == :operating_mode {
      value.notation != :misspelled and value.text.cut_last('.').1 == mode
    }
  }
}

// A switch that the trial names has that position. Any other has one only if the files agree on it.
spec fn has_position(trial: Trial, object: Object, is_open: Bool) -> Bool {
  object.kind == :switch and match trial.positions.get(object.id) {
    some(position) => (position == :open) == is_open
    none => is_given(object, :open) and all_say(object, :open, is_open)
  }
}

pub spec fn has_role(trial: Trial, object: Object, role: Role) -> Bool {
  (role is :switch(_)) == (object.kind == :switch)
    and (role == :switch(:closed)) == has_position(trial, object, false)
    and (role == :switch(:open)) == has_position(trial, object, true)
    and (role == :line) == (object.kind == :line)
    and (role == :transformer) == (object.kind == :transformer)
    and (role == :source)
      == (object.kind == :source and (not is_machine(object) or runs_as(object, "generator")))
}

pub spec fn is_equipment(kind: Kind) -> Bool {
  kind is :switch | :line | :transformer | :source | :load | :passive
}

// Whatever the files give for it is neither read nor a mistake.
spec fn is_skipped(object: Object, property: Property) -> Bool {
  is_dc_terminal = object.class == "DCTerminal" or object.class == "ACDCConverterDCTerminal"
  object.kind == :unknown
    and (property == :unit
      or (is_dc_terminal and (property == :connected or property == :sequence_number)))
}

// Nothing switches it off, or might have been meant to.
pub spec fn is_live(object: Object) -> Bool {
  object.rival_classes.is_empty()
    and (is_skipped(object, :connected) or all_say(object, :connected, true))
    and all_say(object, :in_service, true)
    and (object.kind == :terminal
      or is_skipped(object, :connected)
      or not is_given(object, :connected))
    and (is_equipment(object.kind) or object.kind == :unknown or not is_given(object, :in_service))
    and (object.kind == :switch or not is_given(object, :open))
}

pub spec fn is_item_for(trial: Trial, object: Object, item: Equipment) -> Bool {
  item.id == object.id
    and (is_equipment(object.kind) or object.kind == :unknown)
    and has_role(trial, object, item.role)
}

pub spec fn are_distinct(items: [Equipment]) -> Bool {
  every a in 0..items.size {
    every b in 0..a { items[a].id != items[b].id }
  }
}

// No equipment is made up, repeated or lost.
pub spec fn has_each_item(trial: Trial, objects: Map<Text, Object>, items: [Equipment]) -> Bool {
  are_distinct(items)
    and (every item in items {
      objects.get(item.id) is some(object) and is_item_for(trial, object, item)
    })
    and every id, object in objects {
      if is_equipment(object.kind) {
        any item in items { item.id == id }
      }
    }
}

pub spec fn names(value: Value, id: Text) -> Bool {
  value.notation == :reference and value.text == "#{id}"
}

// Each ConnectivityNode is one point, and there are no others.
pub spec fn has_each_point(objects: Map<Text, Object>, points: [Point]) -> Bool {
  (every point in points { objects.get(point.id)?.kind == :point })
    and (every id, object in objects {
      if object.kind == :point {
        any point in points { point.id == id }
      }
    })
    and every a in 0..points.size {
      every b in 0..a { points[a].id != points[b].id }
    }
}

pub spec fn joins(object: Object, point: Text) -> Bool {
  is_live(object)
    and any value in object.values { value.property == :joined_point and names(value, point) }
}

pub spec fn is_join_for(object: Object, points: [Point], join: Join) -> Bool {
  object.kind == :join
    and (every at in join.points { at < points.size })
    and every at, point in points { join.points.has(at) == joins(object, point.id) }
}

// No join is made up or lost, and each has exactly the points that it names.
pub spec fn has_each_join(objects: Map<Text, Object>, points: [Point], found: [Join]) -> Bool {
  (every join in found {
    any _, object in objects { is_join_for(object, points, join) }
  })
    and every _, object in objects {
      if object.kind == :join {
        any join in found { is_join_for(object, points, join) }
      }
    }
}

pub spec fn refers_to(object: Object, property: Property, id: Text) -> Bool {
  is_given(object, property) and every value in object.values {
    if value.property == property { names(value, id) }
  }
}

pub spec fn is_terminal_of(terminal: Object, equipment: Text) -> Bool {
  terminal.kind == :terminal and refers_to(terminal, :equipment, equipment)
}

// Whether this is a live terminal between some equipment and a point.
pub spec fn attaches(terminal: Object, equipment: Text, point: Text) -> Bool {
  is_terminal_of(terminal, equipment) and is_live(terminal) and refers_to(terminal, :point, point)
}

pub spec fn has_terminal(objects: Map<Text, Object>, equipment: Text, point: Text) -> Bool {
  any _, terminal in objects { attaches(terminal, equipment, point) }
}

pub spec fn needs_unit(object: Object) -> Bool { is_machine(object) and is_given(object, :unit) }

// If it's a machine that names a unit, that's an object of an unsupported class, and is in service.
pub spec fn can_run(objects: Map<Text, Object>, object: Object) -> Bool {
  not needs_unit(object) or any id, unit in objects {
    refers_to(object, :unit, id) and unit.kind == :unknown and all_say(unit, :in_service, true)
  }
}

pub spec fn is_running(objects: Map<Text, Object>, object: Object) -> Bool {
  all_say(object, :in_service, true) and can_run(objects, object)
}

// It's only attached where the files say. If `is_complete`, it's attached at every such point.
pub spec fn is_wired(
  objects: Map<Text, Object>,
  points: [Point],
  item: Equipment,
  is_complete: Bool,
) -> Bool {
  objects.get(item.id) is some(object) and every at, point in points {
    is_declared =
      is_live(object) and can_run(objects, object) and has_terminal(objects, item.id, point.id)
    if item.is_at(at) { is_declared } else { not (is_declared and is_complete) }
  }
}

// If the end is attached, its terminal in the files attaches the equipment there.
pub spec fn is_its_end(
  objects: Map<Text, Object>,
  points: [Point],
  equipment: Text,
  end: End,
) -> Bool {
  if end.link is :at(at) {
    at < points.size
      and end.terminal is some(id)
      and objects.get(id) is some(terminal)
      and attaches(terminal, equipment, points[at].id)
  }
}

pub spec fn has_its_terminals(
  objects: Map<Text, Object>,
  points: [Point],
  item: Equipment,
) -> Bool {
  every end in item.ends { is_its_end(objects, points, item.id, end) }
}

spec fn is_base_at(object: Object, voltage: Kilovolts) -> Bool {
  object.kind == :base_voltage
    and is_given(object, :nominal_voltage)
    and every value in object.values {
      if value.property == :nominal_voltage { value.to_kilovolts() == voltage }
    }
}

spec fn is_level_at(objects: Map<Text, Object>, object: Object, voltage: Kilovolts) -> Bool {
  object.kind == :voltage_level and any id, base in objects {
    refers_to(object, :base_voltage, id) and is_base_at(base, voltage)
  }
}

spec fn is_bay_at(objects: Map<Text, Object>, object: Object, voltage: Kilovolts) -> Bool {
  object.kind == :bay and any id, level in objects {
    refers_to(object, :voltage_level, id) and is_level_at(objects, level, voltage)
  }
}

pub spec fn is_at(objects: Map<Text, Object>, id: Text, voltage: Kilovolts) -> Bool {
  objects.get(id) is some(object)
    and (is_base_at(object, voltage)
      or is_level_at(objects, object, voltage)
      or is_bay_at(objects, object, voltage))
}

// Its container leads to this voltage, and no file disputes any step of that.
spec fn is_contained_at(objects: Map<Text, Object>, point: Text, voltage: Kilovolts) -> Bool {
  objects.get(point) is some(object) and any id, container in objects {
    refers_to(object, :container, id)
      and container.kind != :base_voltage
      and is_at(objects, id, voltage)
  }
}

pub spec fn has_its_voltage(objects: Map<Text, Object>, point: Point) -> Bool {
  every voltage: Kilovolts {
    (point.voltage == voltage) == is_contained_at(objects, point.id, voltage)
  }
}

// It gives this voltage as its own, undisputed, and isn't a transformer.
pub spec fn has_own_voltage(
  objects: Map<Text, Object>,
  object: Object,
  voltage: Kilovolts,
) -> Bool {
  object.kind != :transformer and any id, base in objects {
    refers_to(object, :own_voltage, id) and is_base_at(base, voltage)
  }
}

// Whether this is a terminal between some equipment and a point, even if it isn't live.
pub spec fn ties(terminal: Object, equipment: Text, point: Text) -> Bool {
  is_terminal_of(terminal, equipment) and refers_to(terminal, :point, point)
}

pub spec fn is_tied(objects: Map<Text, Object>, equipment: Text, point: Text) -> Bool {
  any _, terminal in objects { ties(terminal, equipment, point) }
}

// It has exactly the voltage that the files give it, and names exactly its terminals' points.
pub spec fn gives_its_voltage(
  objects: Map<Text, Object>,
  points: [Point],
  item: Equipment,
) -> Bool {
  objects.get(item.id) is some(object)
    and (every voltage: Kilovolts {
      (item.voltage == voltage) == has_own_voltage(objects, object, voltage)
    })
    and every at, point in points { item.names(at) == is_tied(objects, item.id, point.id) }
}

// The files give this voltage at the point, by its container or by equipment of a supported class.
pub spec fn is_given_at(objects: Map<Text, Object>, point: Text, voltage: Kilovolts) -> Bool {
  is_contained_at(objects, point, voltage) or any id, object in objects {
    is_equipment(object.kind)
      and has_own_voltage(objects, object, voltage)
      and is_tied(objects, id, point)
  }
}

// ## Input that isn't broken or contradictory

pub spec fn is_settled(object: Object, flag: Property) -> Bool {
  all_say(object, flag, true) or all_say(object, flag, false)
}

// If it's given, all the files refer to one object, which exists.
pub spec fn resolves(objects: Map<Text, Object>, object: Object, property: Property) -> Bool {
  not is_given(object, property) or any id, _ in objects { refers_to(object, property, id) }
}

spec fn has_one_voltage(object: Object) -> Bool {
  any value in object.values {
    value.to_kilovolts() is some(voltage) and is_base_at(object, voltage)
  }
}

// If it's a machine that names a unit, it's clear which that is, and whether it's in service.
spec fn has_sound_unit(objects: Map<Text, Object>, object: Object) -> Bool {
  not needs_unit(object) or any id, unit in objects {
    refers_to(object, :unit, id) and unit.kind == :unknown and is_settled(unit, :in_service)
  }
}

pub spec fn has_sound_service(objects: Map<Text, Object>, object: Object) -> Bool {
  is_settled(object, :in_service) and has_sound_unit(objects, object)
}

spec fn has_sound_mode(object: Object) -> Bool {
  not is_machine(object)
    or runs_as(object, "generator")
    or runs_as(object, "motor")
    or runs_as(object, "condenser")
}

spec fn is_readable_item(objects: Map<Text, Object>, object: Object) -> Bool {
  is_settled(object, :in_service) and resolves(objects, object, :own_voltage)
}

// The values that are read from it are valid, spelled right, and agree.
pub spec fn is_readable(objects: Map<Text, Object>, object: Object) -> Bool {
  match object.kind {
    :base_voltage => has_one_voltage(object)
    :voltage_level => resolves(objects, object, :base_voltage)
    :bay => resolves(objects, object, :voltage_level)
    :point => resolves(objects, object, :container)
    :terminal => is_given(object, :equipment)
      and resolves(objects, object, :equipment)
      and resolves(objects, object, :point)
      and is_settled(object, :connected)
    :join => every value in object.values {
      if value.property == :joined_point {
        any id, point in objects { point.kind == :point and names(value, id) }
      }
    }
    :switch => is_readable_item(objects, object) and is_settled(object, :open)
    :source => is_readable_item(objects, object)
      and has_sound_unit(objects, object)
      and has_sound_mode(object)
    :line | :transformer | :load | :passive => is_readable_item(objects, object)
    :container | :winding | :unknown => true
  }
}

pub spec fn names_a_point(objects: Map<Text, Object>, terminal: Object) -> Bool {
  any id, point in objects { point.kind == :point and refers_to(terminal, :point, id) }
}

// It has two terminals, and none that names no point. They needn't be connected or in service.
pub spec fn has_both_ends(objects: Map<Text, Object>, equipment: Text) -> Bool {
  (any a, first in objects {
    any b, second in objects {
      a != b and is_terminal_of(first, equipment) and is_terminal_of(second, equipment)
    }
  })
    and every _, terminal in objects {
      if is_terminal_of(terminal, equipment) { names_a_point(objects, terminal) }
    }
}

spec fn is_allowed_on(object: Object, property: Property) -> Bool {
  is_skipped(object, property) or object.placement(property) == :read
}

// `cim.placement` and these terms agree on what's skipped.
claim every object: Object {
  every property: Property {
    (object.placement(property) == :misplaced) == not is_allowed_on(object, property)
  }
}

// No file gives it another kind, or a value that would be lost.
pub spec fn fits_its_class(object: Object) -> Bool {
  object.rival_classes.is_empty()
    and every value in object.values { is_allowed_on(object, value.property) }
}
