// Tells a misspelled property from the many real ones that this program skips.
import ./cim { Kind, Property }
import ./rdf { Name }

// A misspelled IdentifiedObject.name does no harm. An electrical one is missed where it's needed,
// and real names such as ACLineSegment.r0 are just a letter away.
const checked_properties: List<Property> =
  Property.all.filter(property => property != :label and not property.is_electrical)

// Returns the property that an unsupported name was probably meant to be.
pub fn intended_property(name: Name) -> Property? {
  similar = checked_properties.first_where(property => resembles(name, property))
  if similar is not none { return similar }

  // This program's own vocabulary has just the one property.
  if name.space == cim.own_namespace or name.local.starts_with("BoundaryJoin.") {
    return :joined_point
  }

  none
}

fn resembles(name: Name, property: Property) -> Bool {
  if are_one_slip_apart(name.local, property.tag) { return true }

  (class, field) = split_tag(name.local)
  wanted = split_tag(property.tag).1
  if are_one_slip_apart(field, wanted) and may_have(class, property) { return true }

  // An attribute with no prefix has no namespace.
  may_be_cim = cim.is_known_namespace(name.space) or name.space.is_empty()

  // CIM gives unrelated classes a BaseVoltage and the like, so there only a flag is suspected. The
  // Sv classes have flags too, which are a power flow's results.
  field.equals_no_case_ascii(wanted)
    and may_be_cim
    and (class.is_empty() or (property.can_disconnect() and not class.starts_with("Sv")))
}

// The class, which may be missing, and the rest.
fn split_tag(tag: Str) -> (Str, Str) {
  (class, some(field)) = tag.cut('.') else return ("", tag)
  (class, field)
}

// Whether objects of this class have the property, as a Terminal has ACDCTerminal.connected.
fn may_have(class: Str, property: Property) -> Bool {
  kind: Kind = match class {
    "ACDCTerminal" => :terminal
    "RotatingMachine" => :source
    "Conductor" => :line
    "Equipment" => :passive  // It has just the properties that all equipment has.
    else => cim.kind_of(class)
  }

  kind != :unknown and property.belongs_to(kind)
}

// Apart from case, at most one letter is added, dropped or changed, or two neighbors are swapped.
// Two slips would take in real names, such as BoundaryPoint.ConnectivityNode.
fn are_one_slip_apart(a: [u8], b: [u8]) -> Bool {
  if (a.size - b.size).abs() > 1 { return false }

  var at = 0
  while at < a.size and at < b.size and a[at].lower_ascii() == b[at].lower_ascii() { at += 1 }
  (left, right) = (a[at..], b[at..])
  if left.is_empty() or right.is_empty() { return true }

  left[1..].equals_no_case_ascii(right)
    or left.equals_no_case_ascii(right[1..])
    or left[1..].equals_no_case_ascii(right[1..])
    or (left.size >= 2
      and right.size >= 2
      and left[..2].equals_no_case_ascii([right[1], right[0]])
      and left[2..].equals_no_case_ascii(right[2..]))
}
