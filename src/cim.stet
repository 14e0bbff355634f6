// The subset of the Common Information Model that this program reads.

pub type Kind =
  | base_voltage
  | voltage_level
  | bay
  | container  // It holds points, and gives them no voltage.
  | point
  | terminal
  | join
  | switch
  | line
  | transformer
  | source
  | load
  | passive
  | unknown

pub const equipment_kinds: List<Kind> = [
  :switch,
  :line,
  :transformer,
  :source,
  :load,
  :passive,
  :unknown,
]

pub table kind_of(class: Str) -> Kind {
  "BaseVoltage"                          => :base_voltage
  "VoltageLevel"                         => :voltage_level
  "Bay"                                  => :bay
  "Line" or "Substation"                 => :container
  "ConnectivityNode"                     => :point
  "Terminal"                             => :terminal
  "BoundaryJoin"                         => :join
  "Switch" or "Breaker" or "Disconnector" or "LoadBreakSwitch" or "Fuse" or "Jumper" => :switch
  "ACLineSegment" or "SeriesCompensator" => :line
  "PowerTransformer"                     => :transformer
  "SynchronousMachine" or "ExternalNetworkInjection" or "EnergySource" => :source
  "EnergyConsumer" or "ConformLoad" or "NonConformLoad" => :load
  "BusbarSection" or "Junction" or "LinearShuntCompensator" => :passive
  else                                   => :unknown
}

pub table Property | tag: Str {
  label            | "IdentifiedObject.name"
  nominal_voltage  | "BaseVoltage.nominalVoltage"
  base_voltage     | "VoltageLevel.BaseVoltage"
  voltage_level    | "Bay.VoltageLevel"
  container        | "ConnectivityNode.ConnectivityNodeContainer"
  equipment        | "Terminal.ConductingEquipment"
  point            | "Terminal.ConnectivityNode"
  sequence_number  | "ACDCTerminal.sequenceNumber"
  connected        | "ACDCTerminal.connected"
  in_service       | "Equipment.inService"
  own_voltage      | "ConductingEquipment.BaseVoltage"
  open             | "Switch.open"
  operating_mode   | "SynchronousMachine.operatingMode"
  joined_point     | "BoundaryJoin.ConnectivityNode"
}

// A value on any other kind of object would never be read.
pub fn Property.belongs_to(self, kind: Kind) -> Bool {
  match self {
    :label => true
    :nominal_voltage => kind is :base_voltage
    :base_voltage => kind is :voltage_level
    :voltage_level => kind is :bay
    :container => kind is :point
    :equipment | :point | :sequence_number | :connected => kind is :terminal
    :in_service | :own_voltage => equipment_kinds.has(kind)
    :open => kind is :switch
    :operating_mode => kind is :source
    :joined_point => kind is :join
  }
}

pub fn Property.can_disconnect(self) -> Bool { self is :connected | :in_service | :open }

pub const own_namespace = "urn:grid-stitcher#"

// CIM 16 and CIM 100, which CGMES 2.4 and 3 use, and this program's own for boundary joins.
pub fn is_known_namespace(space: Str) -> Bool {
  space is "http://iec.ch/TC57/2013/CIM-schema-cim16#" | "http://iec.ch/TC57/CIM100#"
    or space == own_namespace
}

pub fn find_property(tag: Str) -> Property? {
  claim every property: Property { (result == property) == (property.tag == tag) }

  Property.all.first_where(property => property.tag == tag)
}

// A reference is # and an id, whichever file defines it.
pub fn referenced_id(reference: Str) -> Str? { reference.strip_prefix("#") }
