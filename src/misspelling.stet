// Tells a misspelled property from the many real ones that this program skips.
import ./cim { Property }
import ./rdf { Name }

// A misspelled IdentifiedObject.name does no harm. An electrical one is missed where it's needed,
// and real names such as ACLineSegment.r0 are just a letter away.
const checked_properties: List<Property> =
  Property.all.filter(property => property != :label and property.purpose is :network)

const max_letter_bytes = 4  // in UTF-8

// Returns the property that an unsupported name was probably meant to be.
pub fn intended_property(name: Name) -> Property? {
  similar = checked_properties.first_where(property => resembles(name, property))
  if similar is not none { return similar }

  // This program's own vocabulary has just the one property.
  if name.space == cim.own_namespace or name.local.starts_with("BoundaryJoin.") {
    return :joined_point
  }

  none
}

fn resembles(name: Name, property: Property) -> Bool {
  if are_one_slip_apart(name.local, property.tag) { return true }

  // A slip at a prefix's colon leaves the prefix in the name, as in cim.Switch.open or
  // cimSwitch.open.
  if name.local.strip_suffix(property.tag) is some(front)
      and (front.ends_with(".") or name.space.is_empty()) {
    return true
  }

  (class, field) = split_tag(name.local)
  wanted = split_tag(property.tag).1
  if are_one_slip_apart(field, wanted) and is_related_class(class, property) { return true }

  // An attribute with no prefix has no namespace.
  may_be_cim = cim.is_known_namespace(name.space) or name.space.is_empty()

  // CIM gives unrelated classes a BaseVoltage and the like, so there only a flag is suspected. The
  // Sv classes have flags too, which are a power flow's results.
  field.equals_no_case_ascii(wanted)
    and may_be_cim
    and (class.is_empty() or (property.can_disconnect() and not class.starts_with("Sv")))
}

// The class, which may be missing, and the rest.
fn split_tag(tag: Str) -> (Str, Str) {
  (class, some(field)) = tag.cut('.') else return ("", tag)
  (class, field)
}

// Whether some class of this one's kind has the property, as a Terminal has ACDCTerminal.connected.
fn is_related_class(class: Str, property: Property) -> Bool {
  relative = match class {
    "ACDCTerminal" => "Terminal"
    "RotatingMachine" | "ExternalNetworkInjection" | "EnergySource" => "SynchronousMachine"
    "Conductor" => "ACLineSegment"
    "Equipment" => "Junction"  // It has just the properties that all equipment has.
    else => class
  }

  kind = cim.kind_of(relative)
  kind != :unknown and cim.placement(property, kind, relative) is :read
}

// Apart from case, at most one letter is added, dropped or changed, or two neighbors are swapped.
// Two slips would take in real names, such as BoundaryPoint.ConnectivityNode. The written name may
// have any characters, but the wanted one is in ASCII.
fn are_one_slip_apart(written: [u8], wanted: [u8]) -> Bool {
  if not (-1 <= written.size - wanted.size <= max_letter_bytes) { return false }

  var at = 0
  while at < min(written.size, wanted.size)
      and written[at].lower_ascii() == wanted[at].lower_ascii() {
    at += 1
  }

  (left, right) = (written[at..], wanted[at..])
  (left_rest, right_rest) = (after_first_letter(left), after_first_letter(right))
  left_rest.equals_no_case_ascii(right)
    or left.equals_no_case_ascii(right_rest)
    or left_rest.equals_no_case_ascii(right_rest)
    or (left.size >= 2
      and right.size >= 2
      and left[..2].equals_no_case_ascii([right[1], right[0]])
      and left[2..].equals_no_case_ascii(right[2..]))
}

fn after_first_letter(text: [u8]) -> [u8] {
  (_, size) = text.decode_char(0) else return text
  text[size..]
}
