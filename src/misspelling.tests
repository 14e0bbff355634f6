fn intended(tag: Str, space: Str = "http://iec.ch/TC57/CIM100#") -> Property? {
  intended_property(Name { space, local: tag })
}

test "every slip in every property is noticed" {
  property = each(Property.all.filter(other => other != :label))
  tag = property.tag
  var slips: List<Text> = [tag.lower_ascii(), "{tag}s"]
  for at in 0..tag.size {
    (head, letter, tail) = (tag[..at], tag[at..at + 1], tag[at + 1..])
    slips.extend(["{head}{tail}", "{head}z{tail}", "{head}z{letter}{tail}"])
    if not tail.is_empty() { slips.push("{head}{tail[..1]}{letter}{tail[1..]}") }
  }

  for slip in slips { expect intended(slip) == property }
}

test intended {
  "Terminal.connected"                 => :connected
  "Breaker.open"                       => :open
  "ConductingEquipment.inService"      => :in_service
  "ConnectivityNode"                   => :point
  "BoundaryJoin.Point"                 => :joined_point
  "Border.Point", "urn:grid-stitcher#" => :joined_point
  "Switch.opne", "urn:typo"            => :open
  "Door.open", "urn:vendor"            => none
  "IdentifiedObject.Names"             => none
  ""                                   => none
}

test "CIM's own properties aren't taken for misspellings" {
  tag = each(
    "Switch.normalOpen",
    "SvSwitch.open",
    "SvStatus.inService",
    "SvStatus.ConductingEquipment",
    "Equipment.normallyInService",
    "BoundaryPoint.ConnectivityNode",
    "Terminal.TopologicalNode",
    "ConductingEquipment.BaseVoltage",
    "TopologicalNode.ConnectivityNodeContainer",
    "DCTerminal.DCConductingEquipment",
    "ACLineSegmentPhase.sequenceNumber",
    "EnergySource.nominalVoltage",
    "CsConverter.operatingMode",
    "IdentifiedObject.mRID",
  )
  expect intended(tag) is none
}

// An attribute with no prefix has no namespace, even where elements have CIM's by default.
test "a name with no namespace is suspected just as CIM's is" {
  field = each(Property.all).tag.cut('.').1 else panic("a tag has a class")
  tag = "{each("", "Terminal.", "Breaker.", "Door.")}{field}"
  expect intended(tag, "") == intended(tag)
}
