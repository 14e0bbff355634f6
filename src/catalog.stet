// Gathers what all the files say about each object, by its id.
import ./cim { Kind, Placement, Property, Scope }
import ./fraction { Fraction }
import ./grid { Kilovolts }
import ./misspelling
import ./rdf { Description, Name, Statement }

// How a value is written.
pub type Notation =
  | literal
  | reference
  | misspelled  // The property's name is, so `text` has that name. It's never a valid value.

pub data Value { property: Property, text: Text, notation: Notation }

// Where an object is written. A file's objects share its name, since there may be millions of them.
pub data Place { file: Frozen<Text>, line: Int }

Place is Shown {
  fn text(self) -> Text { "{@file}:{@line}" }
}

pub data Object {
  id: Text,
  class: Text,
  kind: Kind,
  place: Place,
  values: List<Value>,
  rival_classes: List<Text> = [],  // classes of another kind that descriptions give it
}

// Something wrong in the input, which prevents a clean verdict.
pub data Fault { place: Text, id: Text, message: Text }

// By id, so that their order doesn't depend on that of the files.
pub fn sort_faults(edit faults: List<Fault>) {
  faults.sort_by(fault => (fault.id[..], fault.message[..]))
}

// Input that no table can be made from.
pub data Refusal { message: Text }

pub type Catalog {
  pub readonly scope: Scope,
  pub readonly objects: Map<Text, Object> = Map(),
  // Descriptions of objects that no file has defined yet, by their rdf:about.
  waiting: Map<Text, List<Object>> = Map(),
}
  claim every id, object in @objects { object.id == id }
  claim every _, descriptions in @waiting { not descriptions.is_empty() }
  claim every method { @scope == old @scope }

// Whether an object has this value, or will have it once it's defined.
pub spec fn Catalog.holds(self, id: Text, value: Value) -> Bool {
  match @objects.get(id) {
    some(object) => object.values.has(value)
    none => @waiting.get("#{id}") is some(descriptions)
      and any description in descriptions { description.values.has(value) }
  }
}

pub fn Catalog.new(scope: Scope = :tables) -> Catalog {
  claim result.scope == scope and result.objects.is_empty() and result.defines_all()

  Catalog { scope }
}

spec fn is_about(description: Description, id: Text) -> Bool {
  if description.is_definition { description.subject == id } else { description.subject == "#{id}" }
}

spec fn is_copy_of(scope: Scope, value: Value, statement: Statement) -> Bool {
  scope.reads(value.property)
    and value.property.tag == statement.property.local
    and value.text == statement.value
    and value.notation == if statement.is_reference { Notation.reference } else { Notation.literal }
}

spec fn gives(scope: Scope, description: Description, value: Value) -> Bool {
  any statement in description.statements { is_copy_of(scope, value, statement) }
}

// Each object has gained exactly the supported values that it's given, and has lost none.
spec fn has_gained(earlier: Catalog, later: Catalog, descriptions: [Description]) -> Bool {
  every id: Text {
    every value: Value {
      is_given = any description in descriptions {
        is_about(description, id) and gives(earlier.scope, description, value)
      }

      value.notation == :misspelled
        or later.holds(id, value) == (earlier.holds(id, value) or is_given)
    }
  }
}

spec fn Catalog.defines(self, id: Text, kind: Kind) -> Bool {
  @objects.get(id) is some(object) and object.kind == kind
}

spec fn is_definition_of(scope: Scope, description: Description, id: Text, kind: Kind) -> Bool {
  description.is_definition
    and description.subject == id
    and scope.kind_of(description.class.local) == kind
}

// There's a new object for just those ids that are defined, of its class's kind. None is lost, and
// none changes its kind.
spec fn has_defined(earlier: Catalog, later: Catalog, descriptions: [Description]) -> Bool {
  every id: Text {
    every kind: Kind {
      is_given = any description in descriptions {
        is_definition_of(earlier.scope, description, id, kind)
      }

      later.defines(id, kind) == (earlier.defines(id, kind) or is_given)
    }
  }
}

pub fn Catalog.add(edit self, file: Str, descriptions: [Description]) {
  // These don't mention namespaces, so a file in a mistyped one is never just skipped.
  claim if succeeds { has_gained(old self, self, descriptions) }
  claim if succeeds { has_defined(old self, self, descriptions) }

  file_name = Frozen.of(Text(file))
  for description in descriptions {
    object = to_object(@scope, file_name, description)
    if description.is_definition { @define(object) } else { @describe(object) }
  }
}

fn to_object(scope: Scope, file: Frozen<Text>, description: Description) -> Object {
  claim if succeeds { result.kind == scope.kind_of(description.class.local) }
  claim if succeeds {
    result.id == description.subject and every value: Value {
      value.notation == :misspelled or result.values.has(value) == gives(scope, description, value)
    }
  }

  class = description.class
  kind = scope.kind_of(class.local)
  place = Place { file, line: description.line }
  if kind != :unknown { check_namespace(class, place) }

  var values = List<Value>()
  for statement in description.statements {
    if to_value(scope, statement, place) is some(value) { values.push(value) }
  }

  Object { id: description.subject, class: class.local, kind, place, values }
}

// It's none for a property that's skipped.
fn to_value(scope: Scope, statement: Statement, place: Place) -> Value? {
  claim if succeeds {
    every value: Value {
      value.notation == :misspelled or (result == value) == is_copy_of(scope, value, statement)
    }
  }

  name = statement.property
  if cim.find_property(name.local) is some(property) and scope.reads(property) {
    check_namespace(name, place)
    notation: Notation = if statement.is_reference { :reference } else { :literal }
    return Value { property, text: statement.value, notation }
  }

  Value {
    property: try misspelling.intended_property(name),
    text: name.local,
    notation: :misspelled,
  }
}

// Skipping a supported name would let a mistyped namespace hide a whole file, or every join.
fn check_namespace(name: Name, place: Place) {
  if not cim.is_known_namespace(name.space) {
    fail Refusal { message: "{place}: {name.local} is in an unknown namespace, \"{name.space}\"" }
  }
}

fn Catalog.define(edit self, take object: Object) {
  claim if succeeds {
    every id: Text {
      every value: Value {
        @holds(id, value)
          == ((old self).holds(id, value)
            or (id == (old object).id and (old object).values.has(value)))
      }
    }
  }

  claim if succeeds {
    every id: Text {
      every kind: Kind {
        @defines(id, kind)
          == ((old self).defines(id, kind) or (id == (old object).id and kind == (old object).kind))
      }
    }
  }

  if edit @objects.get(object.id) is some(first) {
    // Regions often repeat the base voltages that they share. To merge anything else could connect
    // two regions that just happened to choose one id.
    if first.kind != :base_voltage or object.kind != :base_voltage {
      fail Refusal { message: "{object.place}: {object.id} is already defined at {first.place}" }
    }

    first.absorb(object)
    return
  }

  earlier = @waiting.swap_remove("#{object.id}") else []
  spec defined = object
  for done, description in earlier {
    invariant object.id == defined.id
    invariant every value: Value {
      object.values.has(value)
        == (defined.values.has(value) or any past in earlier[..done] { past.values.has(value) })
    }

    object.absorb(description)
  }

  id = copy object.id
  @objects[id] = object
}

fn Catalog.describe(edit self, take description: Object) {
  claim every id: Text {
    every value: Value {
      @holds(id, value)
        == ((old self).holds(id, value)
          or ((old description).id == "#{id}" and (old description).values.has(value)))
    }
  }

  claim every id: Text {
    every kind: Kind { @defines(id, kind) == (old self).defines(id, kind) }
  }

  // It's a header, or a profile that isn't read.
  if description.kind is :unknown and description.values.is_empty() { return }

  if cim.referenced_id(description.id) is some(id) and edit @objects.get(id) is some(object) {
    object.absorb(description)
  } else {
    about = copy description.id
    @waiting.get_or_insert(about, []).push(description)
  }
}

// A description adds values, and never changes the class, so it can't turn a line into a switch.
fn Object.absorb(edit self, description: Object) {
  @values.extend(description.values)
  if description.kind != :unknown and description.kind != @kind {
    @rival_classes.push_unique(description.class)
  }
}

pub spec fn Catalog.defines_all(self) -> Bool { @waiting.is_empty() }

pub fn Catalog.undefined(self) -> List<Fault> {
  claim result.is_empty() == @defines_all()

  @waiting.map((_, descriptions) => descriptions[0].fault("is described, but no file defines it"))
}

// Returns the object that a property refers to by this id. It's a fault if there's none.
pub fn Catalog.find_target(
  self,
  object: Object,
  property: Property,
  id: Str,
  edit faults: List<Fault>,
) -> read Object? {
  from self

  if @objects.get(id) is some(target) { return target }
  faults.push(object.bad_target(property, id, "no file defines"))
  none
}

pub fn Object.fault(self, message: Str) -> Fault {
  Fault { place: @place.text(), id: @id, message }
}

pub fn Object.invalid(self, value: Value) -> Fault {
  if value.notation is :misspelled {
    return @fault("has {value.text}, which may be a misspelling of {value.property.tag}")
  }

  @fault("has an invalid {value.property.tag}, \"{value.text}\"")
}

pub fn Object.bad_target(self, property: Property, id: Str, reason: Str) -> Fault {
  @fault("has {id} as its {property.tag}, which {reason}")
}

pub fn Object.placement(self, property: Property) -> Placement {
  cim.placement(property, @kind, @class)
}

pub fn Object.has(self, property: Property) -> Bool {
  @values.any(value => value.property == property)
}

pub fn Object.require_value(self, property: Property, edit faults: List<Fault>) {
  if not @has(property) { faults.push(@fault("has no {property.tag}")) }
}

// Files may name an object differently, which is harmless. The choice ignores their order.
pub fn Object.name(self) -> Text {
  // What any file names is never shown without a name.
  claim every value in @values {
    if value.property == :label and not value.text.is_empty() { not result.is_empty() }
  }

  names = @values.filter(value => value.property == :label).map(value => value.text)
  names.filter(name => not name.is_empty()).min() else ""
}

// Returns the property's one value, which any number of files may repeat. It's none if no file
// gives one, and also, with a fault, if one can't be read or two disagree. So no file overrules
// another.
pub fn Object.read<T: Equal + Copy + Owned>(
  self,
  property: Property,
  edit faults: List<Fault>,
  parse: fn(Value) -> T?,
) -> T? {
  // It gives a value exactly when all agree on it, and never drops one without a fault.
  claim if result is some(agreed) {
    @has(property) and every value in @values {
      if value.property == property { parse(value) == agreed }
    }
  }

  claim every value in @values {
    if value.property == property and parse(value) is some(parsed) and result is none {
      any other in @values { other.property == property and parse(other) != parsed }
    }
  }

  claim faults.size == (old faults).size + if result is none and @has(property) { 1 } else { 0 }

  var found = List<T>()
  for done, value in @values {
    invariant every past in @values[..done] {
      if past.property == property { parse(past) is some(parsed) and found.has(parsed) }
    }

    invariant every parsed in found {
      any past in @values[..done] { past.property == property and parse(past) == parsed }
    }

    if value.property != property { continue }
    parsed = parse(value) else {
      faults.push(@invalid(value))
      return none
    }

    found.push(parsed)
  }

  first = try found.first()
  if found.all(other => other == first) { return first }
  faults.push(@fault("has values of {property.tag} that disagree"))
  none
}

// The property's name, as the file spells it.
pub fn Value.tag(self) -> Str {
  if @notation is :misspelled { @text } else { @property.tag }
}

pub fn Value.literal(self) -> Str? {
  if @notation is :literal { @text } else { none }
}

pub fn Value.target(self) -> Text? {
  if @notation is :reference { Text(try cim.referenced_id(@text)) } else { none }
}

// The case of an enumeration, which is "motor" for "…#SynchronousMachineOperatingMode.motor".
pub fn Value.case_name(self) -> Str? {
  if @notation is :misspelled { none } else { @text.cut_last('.').1 }
}

pub fn Value.to_bool(self) -> Bool? {
  match try @literal() {
    "true" | "1" => true
    "false" | "0" => false
    else => none
  }
}

// It rounds to a volt, since exporters write 13.8 as 13.800000190734863.
pub fn Value.to_kilovolts(self) -> Kilovolts? {
  voltage = try Kilovolts.from_float(try (try @literal()).to_float(), :half_even)
  if voltage > 0 { voltage } else { none }
}

pub fn Value.to_number(self) -> Fraction? {
  number = try Fraction.read(try @literal())
  match @property {
    :rated_voltage if not number.is_positive() => none
    :sections if number.is_negative() => none
    else => number
  }
}
