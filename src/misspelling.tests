fn intended(tag: Str, space: Str = "http://iec.ch/TC57/CIM100#") -> Property? {
  intended_property(Name { space, local: tag })
}

fn slips_in(word: Str) -> List<Text> {
  var slips: List<Text> = [word.lower_ascii(), word.upper_ascii(), "{word}s"]
  for at in 0..word.size {
    (head, letter, tail) = (word[..at], word[at..at + 1], word[at + 1..])
    slips.extend(["{head}{tail}", "{head}z{tail}", "{head}z{letter}{tail}"])
    if not tail.is_empty() { slips.push("{head}{tail[..1]}{letter}{tail[1..]}") }
  }

  slips
}

test "every slip in every property is noticed" {
  property = each(Property.all.filter(other => other != :label and not other.is_electrical))
  for slip in slips_in(property.tag) { expect intended(slip) == property }
}

test "every property is noticed under each class that may have it, even with a slip" {
  terminals: List<Str> = ["Terminal", "ACDCTerminal"]
  switches: List<Str> = ["Switch", "Breaker", "Disconnector", "LoadBreakSwitch", "Fuse", "Jumper"]
  sources: List<Str> = [
    "SynchronousMachine", "RotatingMachine", "ExternalNetworkInjection", "EnergySource",
  ]
  others: List<Str> = [
    "Equipment", "Conductor", "ACLineSegment", "PowerTransformer", "ConformLoad", "Junction",
  ]
  (field, classes, property): (Str, List<Str>, Property) = each(
    ("ConductingEquipment", terminals, :equipment),
    ("ConnectivityNode", terminals, :point),
    ("sequenceNumber", terminals, :sequence_number),
    ("connected", terminals, :connected),
    ("open", switches, :open),
    ("operatingMode", sources, :operating_mode),
    ("GeneratingUnit", sources, :unit),
    ("inService", switches + sources + others, :in_service),
    ("BaseVoltage", switches + sources + others, :own_voltage),
  )
  for class in classes {
    for slip in slips_in(field) + [field] { expect intended("{class}.{slip}") == property }
  }
}

test intended {
  "Terminal.connected"                 => :connected
  "Breaker.open"                       => :open
  "ConductingEquipment.inService"      => :in_service
  "ConductingEquipment.InService"      => :in_service
  "Open"                               => :open
  "ConnectivityNode"                   => :point
  "BoundaryJoin.Point"                 => :joined_point
  "Border.Point", "urn:grid-stitcher#" => :joined_point
  "Switch.opne", "urn:typo"            => :open
  "Door.open", "urn:vendor"            => none
  "IdentifiedObject.Names"             => none
  ""                                   => none
}

test "CIM's own properties aren't taken for misspellings" {
  tag = each(
    "Switch.normalOpen",
    "SvSwitch.open",
    "SvStatus.inService",
    "SvStatus.ConductingEquipment",
    "Equipment.normallyInService",
    "BoundaryPoint.ConnectivityNode",
    "Terminal.TopologicalNode",
    "TransformerEnd.BaseVoltage",
    "TopologicalNode.BaseVoltage",
    "BaseVoltage.ConductingEquipment",
    "TopologicalNode.ConnectivityNodeContainer",
    "DCTerminal.DCConductingEquipment",
    "ACLineSegmentPhase.sequenceNumber",
    "EnergySource.nominalVoltage",
    "CsConverter.operatingMode",
    "BaseVoltage.VoltageLevel",
    "GovCT1.ropen",
    "GeneratingUnit.RotatingMachine",
    "ControlAreaGeneratingUnit.GeneratingUnit",
    "GrossToNetActivePowerCurve.GeneratingUnit",
    "IdentifiedObject.mRID",
    "ACLineSegment.r0",
    "ACLineSegment.gch",
    "PowerTransformerEnd.ratedS",
  )
  expect intended(tag) is none
}

// An attribute with no prefix has no namespace, even where elements have CIM's by default.
test "a name with no namespace is suspected just as CIM's is" {
  field = each(Property.all).tag.cut('.').1 else panic("a tag has a class")
  tag = "{each("", "Terminal.", "Breaker.", "Door.")}{field}"
  expect intended(tag, "") == intended(tag)
}
