// Reads what a power flow needs of each piece of equipment, in ohms, siemens, kV, MW and Mvar.
import ./catalog { Catalog, Fault, Object }
import ./cim { Property }
import ./fraction { Fraction }
import ./grid { Equipment, Grid }

// It's positive if it's consumed.
pub data Power { p: Fraction, q: Fraction }

pub data Impedance { r: Fraction, x: Fraction }

pub data Source { point: Size, power: Power, is_external: Bool }

pub data Shunt { point: Size, susceptance_per_section: Fraction, sections: Fraction }

pub data Line { from: Size, to: Size, impedance: Impedance, charging: Fraction }

pub type Form =
  | load(point: Size, Power)  // or a motor, or a condenser
  | source(Source)
  | shunt(Shunt)
  | line(Line)
  | left_out

pub data Element { id: Text, form: Form }

// The elements are in the grid's order. Equipment that lacks a value has a fault in place of one.
pub data Inventory { elements: List<Element>, faults: List<Fault> }

pub fn Inventory.of(files: Catalog, grid: Grid) -> Inventory {
  var faults = List<Fault>(), elements = List<Element>()
  for _, object in files.objects { check_numbers(object, edit faults) }

  for item in grid.equipment {
    object = files.objects[item.id]
    if not is_counted(object) { continue }
    form = read_form(object, item, edit faults) else continue
    elements.push(Element { id: item.id, form })
  }

  // A number that's needed has been read twice.
  faults.sort_by(fault => (fault.id[..], fault.message[..]))
  faults.dedup()
  Inventory { elements, faults }
}

// A bad number is a fault even where none is needed.
fn check_numbers(object: Object, edit faults: List<Fault>) {
  var given = List<Property>()
  for value in object.values {
    if value.property.is_electrical and value.property != :winding_terminal {
      given.push_unique(value.property)
    }
  }

  for property in given {
    _ = object.read(property, edit faults, value => value.to_number())
  }
}

fn is_counted(object: Object) -> Bool {
  object.kind is :load | :source | :line or object.class == "LinearShuntCompensator"
}

fn read_form(object: Object, item: Equipment, edit faults: List<Fault>) -> Form? {
  points = item.points()
  if object.kind is :line {
    if points.size < 2 { return :left_out }
    [from, to] = points else panic("a line with an extra terminal is attached to nothing")
    return :line(try read_line(object, from, to, edit faults))
  }

  if points.is_empty() { return :left_out }
  [point] = points else panic("equipment with an extra terminal is attached to nothing")
  if object.kind is :passive {
    (susceptance_per_section, sections) = try need_both(object, :section_b, :sections, edit faults)
    return :shunt(Shunt { point, susceptance_per_section, sections })
  }

  power = try read_power(object, edit faults)
  if item.role is not :source { return :load(point, power) }
  :source(Source { point, power, is_external: object.class == "ExternalNetworkInjection" })
}

table power_properties(class: Str) -> (Property, Property) {
  "SynchronousMachine"       => (:machine_p, :machine_q)
  "ExternalNetworkInjection" => (:injection_p, :injection_q)
  "EnergySource"             => (:source_p, :source_q)
  else                       => (:load_p, :load_q)
}

fn read_power(object: Object, edit faults: List<Fault>) -> Power? {
  (active, reactive) = power_properties(object.class)
  (p, q) = try need_both(object, active, reactive, edit faults)
  Power { p, q }
}

fn read_line(object: Object, from: Size, to: Size, edit faults: List<Fault>) -> Line? {
  if object.class == "SeriesCompensator" {
    (r, x) = try need_both(object, :series_r, :series_x, edit faults)
    return Line { from, to, impedance: Impedance { r, x }, charging: Fraction.of(0) }
  }

  charging = need(object, :line_b, edit faults)
  (r, x) = try need_both(object, :line_r, :line_x, edit faults)
  Line { from, to, impedance: Impedance { r, x }, charging: try charging }
}

// It's none only with a fault.
fn need(object: Object, property: Property, edit faults: List<Fault>) -> Fraction? {
  if not object.has(property) { faults.push(object.fault("has no {property.tag}")) }
  object.read(property, edit faults, value => value.to_number())
}

// If both are missing, both are reported.
fn need_both(
  object: Object,
  first: Property,
  second: Property,
  edit faults: List<Fault>,
) -> (Fraction, Fraction)? {
  (a, b) = (need(object, first, edit faults), need(object, second, edit faults))
  (try a, try b)
}
