import ./cim_samples { catalog_of }

fn intended(tag: Str, space: Str = "http://iec.ch/TC57/CIM100#") -> Property? {
  intended_property(Name { space, local: tag })
}

// These have one, two, three and four bytes.
const odd_letters: List<Str> = ["z", "í", "\u{1e9b}", "\u{1d41e}"]

// The word is in ASCII.
fn slips_in(word: Str, strays: [Str] = odd_letters) -> List<Text> {
  var slips: List<Text> = [word.lower_ascii(), word.upper_ascii(), "{word}s"]
  for stray in strays { slips.push(word + stray) }
  for at in 0..word.size {
    (head, letter, tail) = (word[..at], word[at..at + 1], word[at + 1..])
    slips.push("{head}{tail}")
    for stray in strays {
      slips.extend(["{head}{stray}{tail}", "{head}{stray}{letter}{tail}"])
    }

    if not tail.is_empty() { slips.push("{head}{tail[..1]}{letter}{tail[1..]}") }
  }

  slips
}

fn each_checked_property() -> Property {
  each(Property.all.filter(other => other != :label and other.purpose is :network))
}

test "every slip in every property is noticed" {
  property = each_checked_property()
  for slip in slips_in(property.tag) { expect intended(slip) == property }
}

test "any character at all makes a slip" (letter: Char) {
  for property in checked_properties {
    for slip in slips_in(property.tag, ["{letter}"]) { expect intended(slip) == property }
  }
}

test "two letters that are added, or that replace two, aren't a slip" {
  tag = each_checked_property().tag
  pair = each(odd_letters) + each(odd_letters)
  for at in 0..=tag.size {
    for end in at..=min(at + 2, tag.size) {
      // Any name that starts like a join's is suspected.
      name = "{tag[..at]}{pair}{tag[end..]}"
      expect (intended(name, "urn:vendor") is none) == not name.starts_with("BoundaryJoin.")
    }
  }
}

test "a full name is noticed behind anything that ends in a dot, or with no namespace" (
  front: Text,
) {
  for property in checked_properties {
    expect intended("{front}_{property.tag}", "") == property
    for space in ["", "http://iec.ch/TC57/CIM100#", "urn:vendor"] {
      expect intended("{front}.{property.tag}", space) == property
    }
  }
}

// This takes in the prefix and its colon, which only XML's reader sees.
test "no slip in a property as it's written lets the property go unread" {
  property = each_checked_property()
  for slip in slips_in("cim:{property.tag}", ["z", "í", ".", ":", "-"]) {
    prefix = `xmlns="" xmlns:cim="http://iec.ch/TC57/CIM100#"`
    for body in [
      "<cim:Breaker {prefix} rdf:ID=\"x\"><{slip}>0</{slip}></cim:Breaker>",
      "<cim:Breaker {prefix} rdf:ID=\"x\" {slip}=\"0\"/>",
    ] {
      files = catalog_of([body]) catch _ { continue }  // A file that's refused loses nothing.
      expect files.objects["x"].has(property)
    }
  }
}

test "every property is noticed under each class that may have it, even with a slip" {
  terminals: List<Str> = ["Terminal", "ACDCTerminal"]
  switches: List<Str> = ["Switch", "Breaker", "Disconnector", "LoadBreakSwitch", "Fuse", "Jumper"]
  sources: List<Str> = [
    "SynchronousMachine", "RotatingMachine", "ExternalNetworkInjection", "EnergySource",
  ]
  others: List<Str> = [
    "Equipment", "Conductor", "ACLineSegment", "PowerTransformer", "ConformLoad", "Junction",
  ]
  (field, classes, property): (Str, List<Str>, Property) = each(
    ("ConductingEquipment", terminals, :equipment),
    ("ConnectivityNode", terminals, :point),
    ("sequenceNumber", terminals, :sequence_number),
    ("connected", terminals, :connected),
    ("open", switches, :open),
    ("operatingMode", sources, :operating_mode),
    ("GeneratingUnit", sources, :unit),
    ("inService", switches + sources + others, :in_service),
    ("BaseVoltage", switches + sources + others, :own_voltage),
  )
  for class in classes {
    for slip in slips_in(field) + [field] { expect intended("{class}.{slip}") == property }
  }
}

test intended {
  "Terminal.connected"                 => :connected
  "Breaker.open"                       => :open
  "ConductingEquipment.inService"      => :in_service
  "ConductingEquipment.InService"      => :in_service
  "Open"                               => :open
  "ConnectivityNode"                   => :point
  "BoundaryJoin.Point"                 => :joined_point
  "Border.Point", "urn:grid-stitcher#" => :joined_point
  "Switch.opne", "urn:typo"            => :open
  "Door.open", "urn:vendor"            => none
  "cimTerminal.ConnectivityNode"       => none
  "SvSwitch.open", ""                  => :open
  "cim.Equipment.inServace"            => none
  "cim.IdentifiedObject.name"          => none
  "cim.ACLineSegment.r"                => none
  "IdentifiedObject.Names"             => none
  ""                                   => none
}

test "CIM's own properties aren't taken for misspellings" {
  tag = each(
    "Switch.normalOpen",
    "SvSwitch.open",
    "SvStatus.inService",
    "SvStatus.ConductingEquipment",
    "Equipment.normallyInService",
    "BoundaryPoint.ConnectivityNode",
    "Terminal.TopologicalNode",
    "TransformerEnd.BaseVoltage",
    "TopologicalNode.BaseVoltage",
    "BaseVoltage.ConductingEquipment",
    "TopologicalNode.ConnectivityNodeContainer",
    "DCTerminal.DCConductingEquipment",
    "ACLineSegmentPhase.sequenceNumber",
    "EnergySource.nominalVoltage",
    "CsConverter.operatingMode",
    "BaseVoltage.VoltageLevel",
    "GovCT1.ropen",
    "GeneratingUnit.RotatingMachine",
    "ControlAreaGeneratingUnit.GeneratingUnit",
    "GrossToNetActivePowerCurve.GeneratingUnit",
    "IdentifiedObject.mRID",
    "ACLineSegment.r0",
    "ACLineSegment.gch",
    "PowerTransformerEnd.ratedS",
  )
  expect intended(tag) is none
}

// An attribute with no prefix has no namespace, even where elements have CIM's by default.
test "a name with no namespace is suspected just as CIM's is" {
  field = each(Property.all).tag.cut('.').1 else panic("a tag has a class")
  tag = "{each("", "Terminal.", "Breaker.", "Door.")}{field}"
  expect intended(tag, "") == intended(tag)
}
