// Gathers what all the files say about each object, by its id.
import ./cim { Kind, Property }
import ./rdf { Description, Name }

pub data Value { property: Property, text: Text, is_reference: Bool }

pub data Object {
  id: Text,
  class: Text,
  kind: Kind,
  place: Text,  // the file and line
  values: List<Value>,
}

// Something wrong in the input, which prevents a clean verdict.
pub data Fault { place: Text, id: Text, message: Text }

// Input that no table can be made from.
pub data Refusal { message: Text }

pub type Catalog {
  pub readonly objects: Map<Text, Object> = Map(),
  // Descriptions of objects that no file has defined yet, by their rdf:about.
  waiting: Map<Text, Object> = Map(),
}

pub fn Catalog.new() -> Catalog { Catalog {} }

pub fn Catalog.add(edit self, file: Str, descriptions: [Description]) {
  for description in descriptions {
    object = to_object(file, description)
    if description.is_definition { @define(object) } else { @describe(object) }
  }
}

fn to_object(file: Str, description: Description) -> Object {
  class = description.class
  kind = cim.kind_of(class.local)
  place = "{file}:{description.line}"
  if kind != :unknown { check_namespace(class, place) }

  var values = List<Value>()
  for statement in description.statements {
    property = cim.find_property(statement.property.local) else continue
    check_namespace(statement.property, place)
    values.push(Value { property, text: statement.value, is_reference: statement.is_reference })
  }

  Object { id: description.subject, class: class.local, kind, place, values }
}

// Skipping a supported name would let a mistyped namespace hide a whole file, or every join.
fn check_namespace(name: Name, place: Str) {
  if not cim.is_known_namespace(name.space) {
    fail Refusal { message: "{place}: {name.local} is in an unknown namespace, \"{name.space}\"" }
  }
}

fn Catalog.define(edit self, take object: Object) {
  if edit @objects.get(object.id) is some(first) {
    // Regions often repeat the base voltages that they share. To merge anything else could connect
    // two regions that just happened to choose one id.
    if first.kind != :base_voltage or object.kind != :base_voltage {
      fail Refusal { message: "{object.place}: {object.id} is already defined at {first.place}" }
    }

    first.values.extend(object.values)
    return
  }

  if @waiting.swap_remove("#{object.id}") is some(earlier) { object.values.extend(earlier.values) }
  id = copy object.id
  @objects[id] = object
}

// A description adds values, and never changes the class, so it can't turn a line into a switch.
fn Catalog.describe(edit self, take description: Object) {
  if description.values.is_empty() { return }  // It's a header, or a profile that isn't read.

  if cim.referenced_id(description.id) is some(id) and edit @objects.get(id) is some(object) {
    object.values.extend(description.values)
  } else {
    edit waiting = @waiting.get_or_insert(description.id, Object { ..description, values: [] })
    waiting.values.extend(description.values)
  }
}

pub fn Catalog.undefined(self) -> List<Fault> {
  @waiting.map((_, object) => object.fault("is described, but no file defines it"))
}

pub fn Object.fault(self, message: Str) -> Fault { Fault { place: @place, id: @id, message } }

pub fn Object.invalid(self, value: Value) -> Fault {
  @fault("has an invalid {value.property.tag}, \"{value.text}\"")
}

pub fn Object.has(self, property: Property) -> Bool {
  @values.any(value => value.property == property)
}

// Files may name an object differently, which is harmless. The choice ignores their order.
pub fn Object.name(self) -> Text {
  @values.filter(value => value.property == :label).map(value => value.text).min() else ""
}

// Returns the property's one value, which any number of files may repeat. It's none if no file
// gives one, and also, with a fault, if one can't be read or two disagree. So no file overrules
// another.
pub fn Object.read<T: Equal + Copy + Owned>(
  self,
  property: Property,
  edit faults: List<Fault>,
  parse: fn(Value) -> T?,
) -> T? {
  var found = List<T>()
  for value in @values {
    if value.property != property { continue }
    parsed = parse(value) else {
      faults.push(@invalid(value))
      return none
    }

    found.push(parsed)
  }

  first = try found.first()
  if found.all(other => other == first) { return first }
  faults.push(@fault("has values of {property.tag} that disagree"))
  none
}

pub fn Value.literal(self) -> Str? {
  if @is_reference { none } else { @text }
}

pub fn Value.target(self) -> Text? {
  if @is_reference { Text(try cim.referenced_id(@text)) } else { none }
}

pub fn Value.to_bool(self) -> Bool? {
  match try @literal() {
    "true" | "1" => true
    "false" | "0" => false
    else => none
  }
}
