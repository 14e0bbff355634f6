// Reads what a power flow needs of each piece of equipment, in ohms, siemens, kV, MW and Mvar.
import ./catalog { Catalog, Fault, Object, Value }
import ./cim { Kind, Property }
import ./fraction { Fraction }
import ./grid { End, Equipment, Grid }
import ./meaning { is_given, refers_to }

// It's positive if it's consumed.
pub data Power { p: Fraction, q: Fraction }

pub data Impedance { r: Fraction, x: Fraction }

pub data Source { point: Size, power: Power, is_external: Bool }

pub data Shunt { point: Size, susceptance_per_section: Fraction, sections: Fraction }

pub data Line { from: Size, to: Size, impedance: Impedance, charging: Fraction }

pub data Winding { point: Size, rated_voltage: Fraction, impedance: Impedance }

pub type Form =
  | load(point: Size, Power)  // or a motor, or a condenser
  | source(Source)
  | shunt(Shunt)
  | line(Line)
  | transformer(List<Winding>)  // those of its attached ends, in order
  | left_out

pub data Element { id: Text, form: Form }

// The elements are in the grid's order. Equipment that lacks a value has a fault in place of one.
pub data Inventory { elements: List<Element>, faults: List<Fault> }

// For each terminal of a transformer, the ids of the windings that name it.
type WindingIds = Map<Str, List<Str>>

// It reads each number once, so that a bad one is one fault.
type Reader {
  files: read Catalog,
  faults: List<Fault> = [],
  numbers_read: Set<(Str, Property)> = Set(),  // by their objects' ids
}
  claim every id, object in @files.objects {
    every value in object.values {
      if @faults.is_empty() and @numbers_read.has((id, value.property)) { is_sound(object, value) }
    }
  }

  claim every method { @faults.size >= old @faults.size }

pub fn Inventory.of(files: Catalog, grid: Grid) -> Inventory {
  // Unless there's a fault, each piece that counts is one element, with the files' values.
  claim if result.faults.is_empty() {
    are_elements_of(files.objects, grid.equipment, result.elements)
  }

  claim if result.faults.is_empty() {
    have_their_values(files.objects, grid.equipment, result.elements)
  }

  // A number that's invalid, out of range or disputed is always a fault.
  claim if result.faults.is_empty() {
    every _, object in files.objects { has_sound_numbers(object) }
  }

  var reader = Reader { files }
  elements = reader.all_elements(grid)
  reader.check_other_numbers()
  var faults = reader.faults
  catalog.sort_faults(edit faults)
  Inventory { elements, faults }
}

fn Reader.all_elements(edit self, grid: Grid) -> List<Element> {
  claim if @faults.is_empty() {
    are_elements_of(@files.objects, grid.equipment, result)
      and have_their_values(@files.objects, grid.equipment, result)
  }

  files = @files
  windings = find_windings(files, grid, edit @faults)
  var elements = List<Element>()
  for done, item in grid.equipment {
    invariant if @faults.is_empty() {
      are_elements_of(files.objects, grid.equipment[..done], elements)
        and have_their_values(files.objects, grid.equipment[..done], elements)
    }

    object = files.objects[item.id]
    if not is_counted(object) { continue }
    found = if object.kind is :transformer {
      @read_transformer(windings, item)
    } else {
      @read_form(object, item)
    }

    if found is some(form) { elements.push(Element { id: item.id, form }) }
  }

  elements
}

fn is_counted(object: Object) -> Bool {
  claim result == counts(object)

  if object.kind is :passive { return object.class == "LinearShuntCompensator" }
  object.kind is :load | :source | :line | :transformer
}

fn Reader.read_form(edit self, object: Object, item: Equipment) -> Form? {
  proved require @files.objects.get(object.id) == object
  claim @faults.size >= old @faults.size + if result is none { 1 } else { 0 }
  claim if result is some(form) and counts(object) and object.kind != :transformer {
    is_placed(object.kind, item, form)
  }

  claim if result is some(form) { has_values(object, form) }

  points = item.points()
  if object.kind is :line {
    if points.size < 2 { return :left_out }
    [from, to] = points else panic("a line with an extra terminal is attached to nothing")
    return :line(try @read_line(object, from, to))
  }

  if points.is_empty() { return :left_out }
  [point] = points else panic("equipment with an extra terminal is attached to nothing")
  if object.kind is :passive {
    (susceptance_per_section, sections) = try @need_both(object.id, :section_b, :sections)
    return :shunt(Shunt { point, susceptance_per_section, sections })
  }

  power = try @read_power(object)
  if item.role is not :source { return :load(point, power) }
  :source(Source { point, power, is_external: object.class == "ExternalNetworkInjection" })
}

table power_properties(class: Str) -> (Property, Property) {
  "SynchronousMachine"       => (:machine_p, :machine_q)
  "ExternalNetworkInjection" => (:injection_p, :injection_q)
  "EnergySource"             => (:source_p, :source_q)
  else                       => (:load_p, :load_q)
}

fn Reader.read_power(edit self, object: Object) -> Power? {
  (active, reactive) = power_properties(object.class)
  (p, q) = try @need_both(object.id, active, reactive)
  Power { p, q }
}

fn Reader.read_line(edit self, object: Object, from: Size, to: Size) -> Line? {
  if object.class == "SeriesCompensator" {
    (r, x) = try @need_both(object.id, :series_r, :series_x)
    return Line { from, to, impedance: Impedance { r, x }, charging: Fraction.of(0) }
  }

  charging = @need(object.id, :line_b)
  (r, x) = try @need_both(object.id, :line_r, :line_x)
  Line { from, to, impedance: Impedance { r, x }, charging: try charging }
}

fn find_windings(files: Catalog, grid: Grid, edit faults: List<Fault>) -> WindingIds {
  claim faults.size >= (old faults).size
  claim names_its_terminal(files.objects, result)

  var windings = WindingIds()
  for item in grid.equipment {
    if item.role is not :transformer { continue }
    for end in item.ends {
      if end.terminal is some(id) { windings[id] = [] }
    }
  }

  for id, object in files.objects {
    if object.kind is not :winding { continue }
    terminal = object.read(:winding_terminal, edit faults, value => value.target()) else continue
    if edit windings.get(terminal) is some(ids) {
      ids.push(id)
    } else if files.find_target(object, :winding_terminal, terminal, edit faults) is not none {
      faults.push(object.bad_target(:winding_terminal, terminal, "isn't a transformer's terminal"))
    }
  }

  windings
}

fn Reader.read_transformer(edit self, windings: WindingIds, item: Equipment) -> Form? {
  proved require names_its_terminal(@files.objects, windings)
  claim @faults.size >= old @faults.size + if result is none { 1 } else { 0 }
  claim if result is some(form) { is_placed(:transformer, item, form) }
  claim if result is some(form) and @files.objects.has(item.id) {
    has_its_values(@files.objects, item, form)
  }

  files = @files
  attached = item.ends.filter(end => end.link is :at(_))
  var found = List<Winding>()
  for done, end in attached {
    invariant if attached.size >= 2 and found.size < done { @faults.size > old @faults.size }
    invariant if found.size == done {
      every at in 0..done { attached[at].link == :at(found[at].point) }
    }

    invariant if found.size == done {
      every at in 0..done { is_winding_of(@files.objects, attached[at], found[at]) }
    }

    :at(point) = end.link else panic("it's attached")
    terminal = end.terminal else panic("only a terminal attaches an end")
    ids = windings[terminal]
    if attached.size < 2 and ids.size <= 1 { continue }
    [id] = ids else {
      amount = if ids.is_empty() { "no" } else { "more than one" }
      message = "has {amount} PowerTransformerEnd whose TransformerEnd.Terminal is {terminal}"
      @faults.push(files.objects[item.id].fault(message))
      continue
    }

    if @read_winding(id, point) is some(winding) { found.push(winding) }
  }

  if attached.size < 2 { return :left_out }
  if found.size == attached.size { :transformer(found) } else { none }
}

fn Reader.read_winding(edit self, id: Str, point: Size) -> Winding? {
  rated_voltage = @need(id, :rated_voltage)
  (r, x) = try @need_both(id, :winding_r, :winding_x)
  Winding { point, rated_voltage: try rated_voltage, impedance: Impedance { r, x } }
}

// ## Numbers

fn Reader.need(edit self, id: Str, property: Property) -> Fraction? {
  claim @faults.size == old @faults.size + if result is none { 1 } else { 0 }
  claim if result is some(number) { has_number(@files.objects[id], property, number) }

  files = @files
  object = files.objects[id]
  object.require_value(property, edit @faults)
  @read_number(object, property)
}

// If both are missing, both are reported.
fn Reader.need_both(
  edit self,
  id: Str,
  first: Property,
  second: Property,
) -> (Fraction, Fraction)? {
  (a, b) = (@need(id, first), @need(id, second))
  (try a, try b)
}

// A bad number is a fault even where none is needed.
fn Reader.check_other_numbers(edit self) {
  claim every _, object in @files.objects {
    if @faults.is_empty() { has_sound_numbers(object) }
  }

  files = @files
  for _, object in files.objects {
    invariant every id, past in files.objects {
      if @faults.is_empty() and not _rest.has(id) { has_sound_numbers(past) }
    }

    for done, value in object.values {
      invariant every past in object.values[..done] {
        if @faults.is_empty() and is_number(past.property) { is_sound(object, past) }
      }

      if value.property.purpose is not :case_number { continue }
      if not @numbers_read.has((object.id[..], value.property)) {
        _ = @read_number(object, value.property)
      }
    }
  }
}

fn Reader.read_number(edit self, object: Object, property: Property) -> Fraction? {
  from object
  proved require @files.objects.get(object.id) == object
  claim @faults.size
    == old @faults.size + if result is none and object.has(property) { 1 } else { 0 }
  claim if result is some(number) { has_number(object, property, number) }

  number = object.read(property, edit @faults, value => value.to_number())
  @numbers_read.put((object.id[..], property))
  number
}

// ## What the files say, for the claims

// Fewer than 0 sections would turn a capacitor into a reactor, and a reactor into a capacitor.
spec fn is_in_range(property: Property, number: Fraction) -> Bool {
  match property {
    :sections => not number.is_negative()
    :rated_voltage => number.is_positive()
    else => true
  }
}

spec fn has_number(object: Object, property: Property, number: Fraction) -> Bool {
  is_given(object, property) and is_in_range(property, number) and every value in object.values {
    if value.property == property { value.to_number() == number }
  }
}

spec fn is_sound(object: Object, value: Value) -> Bool {
  value.to_number() is some(number) and has_number(object, value.property, number)
}

// The proof compares this with the table's `:case_number` rows.
spec fn is_number(property: Property) -> Bool {
  property.purpose != :network and property != :winding_terminal
}

spec fn has_sound_numbers(object: Object) -> Bool {
  every value in object.values {
    if is_number(value.property) { is_sound(object, value) }
  }
}

// It's a load, a machine, a source, a shunt, a line or a transformer.
pub spec fn counts(object: Object) -> Bool {
  object.kind == :load
    or object.kind == :source
    or object.kind == :line
    or object.kind == :transformer
    or (object.kind == :passive and object.class == "LinearShuntCompensator")
}

spec fn has_power(object: Object, power: Power) -> Bool {
  match object.class {
    "SynchronousMachine" =>
      has_number(object, :machine_p, power.p) and has_number(object, :machine_q, power.q)
    "ExternalNetworkInjection" =>
      has_number(object, :injection_p, power.p) and has_number(object, :injection_q, power.q)
    "EnergySource" =>
      has_number(object, :source_p, power.p) and has_number(object, :source_q, power.q)
    else => has_number(object, :load_p, power.p) and has_number(object, :load_q, power.q)
  }
}

spec fn has_line_values(object: Object, line: Line) -> Bool {
  if object.class == "SeriesCompensator" {
    has_number(object, :series_r, line.impedance.r)
      and has_number(object, :series_x, line.impedance.x)
      and line.charging.is_zero()
  } else {
    has_number(object, :line_r, line.impedance.r)
      and has_number(object, :line_x, line.impedance.x)
      and has_number(object, :line_b, line.charging)
  }
}

spec fn has_values(object: Object, form: Form) -> Bool {
  match form {
    :load(_, power) => has_power(object, power)
    :source(source) => has_power(object, source.power)
      and source.is_external == (object.class == "ExternalNetworkInjection")
    :shunt(shunt) => has_number(object, :section_b, shunt.susceptance_per_section)
      and has_number(object, :sections, shunt.sections)
    :line(line) => has_line_values(object, line)
    :transformer(_) => false  // Its values are on other objects.
    :left_out => true
  }
}

spec fn is_winding_at(object: Object, terminal: Text) -> Bool {
  object.kind == :winding and refers_to(object, :winding_terminal, terminal)
}

spec fn names_its_terminal(objects: Map<Text, Object>, windings: WindingIds) -> Bool {
  every terminal, ids in windings {
    every id in ids {
      objects.get(id) is some(object) and is_winding_at(object, terminal)
    }
  }
}

spec fn is_winding_of(objects: Map<Text, Object>, end: End, winding: Winding) -> Bool {
  end.terminal is some(terminal) and any _, object in objects {
    is_winding_at(object, terminal)
      and has_number(object, :rated_voltage, winding.rated_voltage)
      and has_number(object, :winding_r, winding.impedance.r)
      and has_number(object, :winding_x, winding.impedance.x)
  }
}

spec fn attached_ends(item: Equipment) -> [End] { item.ends.filter(end => end.link is :at(_)) }

spec fn has_its_values(objects: Map<Text, Object>, item: Equipment, form: Form) -> Bool {
  if form is :transformer(windings) {
    ends = attached_ends(item)
    windings.size == ends.size
      and every at, end in ends { is_winding_of(objects, end, windings[at]) }
  } else {
    objects.get(item.id) is some(object) and has_values(object, form)
  }
}

// It's the right form for its kind, at the points where it's attached.
spec fn is_placed(kind: Kind, item: Equipment, form: Form) -> Bool {
  points = item.attached_points()
  ends = attached_ends(item)
  match form {
    :load(point, _) => kind is :load | :source and item.role != :source and points == [point]
    :source(source) => kind is :load | :source and item.role == :source and points == [source.point]
    :shunt(shunt) => kind == :passive and points == [shunt.point]
    :line(line) => kind == :line and points == [line.from, line.to]
    :transformer(windings) => kind == :transformer
      and windings.size == ends.size
      and windings.size >= 2
      and every at, end in ends { end.link == :at(windings[at].point) }
    :left_out => match kind {
      :transformer => ends.size < 2
      :line => points.size < 2
      else => points.is_empty()
    }
  }
}

pub spec fn is_element_for(objects: Map<Text, Object>, item: Equipment, element: Element) -> Bool {
  element.id == item.id
    and objects.get(item.id) is some(object)
    and is_placed(object.kind, item, element.form)
}

spec fn counted_items(objects: Map<Text, Object>, items: [Equipment]) -> [Equipment] {
  items.filter(item => objects.get(item.id) is some(object) and counts(object))
}

pub spec fn are_elements_of(
  objects: Map<Text, Object>,
  items: [Equipment],
  elements: [Element],
) -> Bool {
  counted = counted_items(objects, items)
  elements.size == counted.size
    and every at, item in counted { is_element_for(objects, item, elements[at]) }
}

spec fn have_their_values(
  objects: Map<Text, Object>,
  items: [Equipment],
  elements: [Element],
) -> Bool {
  counted = counted_items(objects, items)
  elements.size == counted.size
    and every at, item in counted { has_its_values(objects, item, elements[at].form) }
}
