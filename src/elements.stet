// Reads what a power flow needs of each piece of equipment, in ohms, siemens, kV, MW and Mvar.
import ./catalog { Catalog, Fault, Object }
import ./cim { Property }
import ./fraction { Fraction }
import ./grid { Equipment, Grid }

// It's positive if it's consumed.
pub data Power { p: Fraction, q: Fraction }

pub data Impedance { r: Fraction, x: Fraction }

pub data Source { point: Size, power: Power, is_external: Bool }

pub data Shunt { point: Size, susceptance_per_section: Fraction, sections: Fraction }

pub data Line { from: Size, to: Size, impedance: Impedance, charging: Fraction }

pub data Winding { point: Size, rated_voltage: Fraction, impedance: Impedance }

pub type Form =
  | load(point: Size, Power)  // or a motor, or a condenser
  | source(Source)
  | shunt(Shunt)
  | line(Line)
  | transformer(List<Winding>)  // those of its attached ends, in order
  | left_out

pub data Element { id: Text, form: Form }

// The elements are in the grid's order. Equipment that lacks a value has a fault in place of one.
pub data Inventory { elements: List<Element>, faults: List<Fault> }

// For each terminal of a transformer, the ids of the windings that name it.
type WindingIds = Map<Text, List<Text>>

pub fn Inventory.of(files: Catalog, grid: Grid) -> Inventory {
  var faults = List<Fault>(), elements = List<Element>()
  for _, object in files.objects { check_numbers(object, edit faults) }

  windings = find_windings(files, grid, edit faults)
  for item in grid.equipment {
    object = files.objects[item.id]
    if not is_counted(object) { continue }
    found = if object.kind is :transformer {
      read_transformer(files, windings, item, edit faults)
    } else {
      read_form(object, item, edit faults)
    }

    if found is some(form) { elements.push(Element { id: item.id, form }) }
  }

  // A number that's needed has been read twice.
  faults.sort_by(fault => (fault.id[..], fault.message[..]))
  faults.dedup()
  Inventory { elements, faults }
}

// A bad number is a fault even where none is needed.
fn check_numbers(object: Object, edit faults: List<Fault>) {
  var given = List<Property>()
  for value in object.values {
    if value.property.is_electrical and value.property != :winding_terminal {
      given.push_unique(value.property)
    }
  }

  for property in given {
    _ = object.read(property, edit faults, value => value.to_number())
  }
}

fn is_counted(object: Object) -> Bool {
  object.kind is :load | :source | :line | :transformer or object.class == "LinearShuntCompensator"
}

fn read_form(object: Object, item: Equipment, edit faults: List<Fault>) -> Form? {
  points = item.points()
  if object.kind is :line {
    if points.size < 2 { return :left_out }
    [from, to] = points else panic("a line with an extra terminal is attached to nothing")
    return :line(try read_line(object, from, to, edit faults))
  }

  if points.is_empty() { return :left_out }
  [point] = points else panic("equipment with an extra terminal is attached to nothing")
  if object.kind is :passive {
    (susceptance_per_section, sections) = try need_both(object, :section_b, :sections, edit faults)
    return :shunt(Shunt { point, susceptance_per_section, sections })
  }

  power = try read_power(object, edit faults)
  if item.role is not :source { return :load(point, power) }
  :source(Source { point, power, is_external: object.class == "ExternalNetworkInjection" })
}

table power_properties(class: Str) -> (Property, Property) {
  "SynchronousMachine"       => (:machine_p, :machine_q)
  "ExternalNetworkInjection" => (:injection_p, :injection_q)
  "EnergySource"             => (:source_p, :source_q)
  else                       => (:load_p, :load_q)
}

fn read_power(object: Object, edit faults: List<Fault>) -> Power? {
  (active, reactive) = power_properties(object.class)
  (p, q) = try need_both(object, active, reactive, edit faults)
  Power { p, q }
}

fn read_line(object: Object, from: Size, to: Size, edit faults: List<Fault>) -> Line? {
  if object.class == "SeriesCompensator" {
    (r, x) = try need_both(object, :series_r, :series_x, edit faults)
    return Line { from, to, impedance: Impedance { r, x }, charging: Fraction.of(0) }
  }

  charging = need(object, :line_b, edit faults)
  (r, x) = try need_both(object, :line_r, :line_x, edit faults)
  Line { from, to, impedance: Impedance { r, x }, charging: try charging }
}

fn find_windings(files: Catalog, grid: Grid, edit faults: List<Fault>) -> WindingIds {
  var windings = WindingIds()
  for item in grid.equipment {
    for terminal in item.terminals {
      if not terminal.id.is_empty() { windings[terminal.id] = [] }
    }
  }

  for id, object in files.objects {
    if object.kind is not :winding { continue }
    terminal = object.read(:winding_terminal, edit faults, value => value.target()) else continue
    if edit windings.get(terminal) is some(ids) {
      ids.push(id)
    } else {
      reason = if files.objects.has(terminal) {
        "isn't a transformer's terminal"
      } else {
        "no file defines"
      }

      faults.push(object.fault("has {terminal} as its TransformerEnd.Terminal, which {reason}"))
    }
  }

  windings
}

fn read_transformer(
  files: Catalog,
  windings: WindingIds,
  item: Equipment,
  edit faults: List<Fault>,
) -> Form? {
  count = item.points().size
  var found = List<Winding>()
  for terminal in item.terminals {
    :at(point) = terminal.end else continue
    ids = windings[terminal.id]
    if count < 2 and ids.size <= 1 { continue }
    [id] = ids else {
      amount = if ids.is_empty() { "no" } else { "more than one" }
      message = "has {amount} PowerTransformerEnd whose TransformerEnd.Terminal is {terminal.id}"
      faults.push(files.objects[item.id].fault(message))
      continue
    }

    if read_winding(files.objects[id], point, edit faults) is some(winding) { found.push(winding) }
  }

  if count < 2 { return :left_out }
  if found.size == count { :transformer(found) } else { none }
}

fn read_winding(object: Object, point: Size, edit faults: List<Fault>) -> Winding? {
  rated_voltage = need(object, :rated_voltage, edit faults)
  (r, x) = try need_both(object, :winding_r, :winding_x, edit faults)
  Winding { point, rated_voltage: try rated_voltage, impedance: Impedance { r, x } }
}

// It's none only with a fault.
fn need(object: Object, property: Property, edit faults: List<Fault>) -> Fraction? {
  if not object.has(property) { faults.push(object.fault("has no {property.tag}")) }
  object.read(property, edit faults, value => value.to_number())
}

// If both are missing, both are reported.
fn need_both(
  object: Object,
  first: Property,
  second: Property,
  edit faults: List<Fault>,
) -> (Fraction, Fraction)? {
  (a, b) = (need(object, first, edit faults), need(object, second, edit faults))
  (try a, try b)
}
