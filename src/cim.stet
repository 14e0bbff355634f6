// The subset of the Common Information Model that this program reads.

pub type Kind =
  | base_voltage
  | voltage_level
  | bay
  | container  // It holds points, and gives them no voltage.
  | point
  | terminal
  | join
  | switch
  | line
  | transformer
  | source
  | load
  | passive
  | winding
  | unknown

pub fn Kind.is_equipment(self) -> Bool {
  self is :switch | :line | :transformer | :source | :load | :passive
}

pub table kind_of(class: Str) -> Kind {
  "BaseVoltage"                          => :base_voltage
  "VoltageLevel"                         => :voltage_level
  "Bay"                                  => :bay
  "Line" or "Substation"                 => :container
  "ConnectivityNode"                     => :point
  "Terminal"                             => :terminal
  "BoundaryJoin"                         => :join
  "Switch" or "Breaker" or "Disconnector" or "LoadBreakSwitch" or "Fuse" or "Jumper" => :switch
  "ACLineSegment" or "SeriesCompensator" => :line
  "PowerTransformer"                     => :transformer
  "SynchronousMachine" or "ExternalNetworkInjection" or "EnergySource" => :source
  "EnergyConsumer" or "ConformLoad" or "NonConformLoad" => :load
  "BusbarSection" or "Junction" or "LinearShuntCompensator" => :passive
  "PowerTransformerEnd"                  => :winding
  else                                   => :unknown
}

pub table Property | tag: Str                                     | is_electrical: Bool {
  label            | "IdentifiedObject.name"                      | false
  nominal_voltage  | "BaseVoltage.nominalVoltage"                 | false
  base_voltage     | "VoltageLevel.BaseVoltage"                   | false
  voltage_level    | "Bay.VoltageLevel"                           | false
  container        | "ConnectivityNode.ConnectivityNodeContainer" | false
  equipment        | "Terminal.ConductingEquipment"               | false
  point            | "Terminal.ConnectivityNode"                  | false
  sequence_number  | "ACDCTerminal.sequenceNumber"                | false
  connected        | "ACDCTerminal.connected"                     | false
  in_service       | "Equipment.inService"                        | false
  own_voltage      | "ConductingEquipment.BaseVoltage"            | false
  open             | "Switch.open"                                | false
  operating_mode   | "SynchronousMachine.operatingMode"           | false
  unit             | "RotatingMachine.GeneratingUnit"             | false
  joined_point     | "BoundaryJoin.ConnectivityNode"              | false
  load_p           | "EnergyConsumer.p"                           | true
  load_q           | "EnergyConsumer.q"                           | true
  machine_p        | "RotatingMachine.p"                          | true
  machine_q        | "RotatingMachine.q"                          | true
  injection_p      | "ExternalNetworkInjection.p"                 | true
  injection_q      | "ExternalNetworkInjection.q"                 | true
  source_p         | "EnergySource.activePower"                   | true
  source_q         | "EnergySource.reactivePower"                 | true
  section_b        | "LinearShuntCompensator.bPerSection"         | true
  sections         | "ShuntCompensator.sections"                  | true
  line_r           | "ACLineSegment.r"                            | true
  line_x           | "ACLineSegment.x"                            | true
  line_b           | "ACLineSegment.bch"                          | true
  series_r         | "SeriesCompensator.r"                        | true
  series_x         | "SeriesCompensator.x"                        | true
  winding_terminal | "TransformerEnd.Terminal"                    | true
  rated_voltage    | "PowerTransformerEnd.ratedU"                 | true
  winding_r        | "PowerTransformerEnd.r"                      | true
  winding_x        | "PowerTransformerEnd.x"                      | true
}

pub type Placement =
  | read
  | skipped    // CIM gives it to a class that isn't supported, so it's no mistake.
  | misplaced  // It would never be read, so its id or the object's class is wrong.

// What becomes of a property on an object of this kind and class.
pub fn placement(property: Property, kind: Kind, class: Str) -> Placement {
  is_read = match property {
    :label => true
    :nominal_voltage => kind is :base_voltage
    :base_voltage => kind is :voltage_level
    :voltage_level => kind is :bay
    :container => kind is :point
    :equipment | :point | :sequence_number | :connected => kind is :terminal
    :in_service | :own_voltage => kind.is_equipment() or kind is :unknown
    :open => kind is :switch
    :operating_mode | :unit => kind is :source and class == "SynchronousMachine"
    :joined_point => kind is :join
    :load_p | :load_q => kind is :load
    :machine_p | :machine_q => kind is :source and class == "SynchronousMachine"
    :injection_p | :injection_q => kind is :source and class == "ExternalNetworkInjection"
    :source_p | :source_q => kind is :source and class == "EnergySource"
    :section_b | :sections => kind is :passive and class == "LinearShuntCompensator"
    :line_r | :line_x | :line_b => kind is :line and class == "ACLineSegment"
    :series_r | :series_x => kind is :line and class == "SeriesCompensator"
    :winding_terminal | :rated_voltage | :winding_r | :winding_x => kind is :winding
  }

  if is_read { return :read }
  is_skipped = kind is :unknown and match property {
    :unit => true
    :connected | :sequence_number => class is "DCTerminal" | "ACDCConverterDCTerminal"
    else => false
  }

  if is_skipped { :skipped } else { :misplaced }
}

// How much is read. Only a power flow needs windings and electrical values, so for the tables
// they're like any other class or property that isn't supported.
pub type Scope = tables | power_flow

pub fn Scope.reads(self, property: Property) -> Bool {
  self is :power_flow or not property.is_electrical
}

pub fn Scope.kind_of(self, class: Str) -> Kind {
  kind = kind_of(class)
  if kind is :winding and self is :tables { :unknown } else { kind }
}

pub fn Property.can_disconnect(self) -> Bool { self is :connected | :in_service | :open }

pub const own_namespace = "urn:grid-stitcher#"

// CIM 16 and CIM 100, which CGMES 2.4 and 3 use, and this program's own for boundary joins.
pub fn is_known_namespace(space: Str) -> Bool {
  space is "http://iec.ch/TC57/2013/CIM-schema-cim16#" | "http://iec.ch/TC57/CIM100#"
    or space == own_namespace
}

pub fn find_property(tag: Str) -> Property? {
  claim every property: Property { (result == property) == (property.tag == tag) }

  Property.all.first_where(property => property.tag == tag)
}

// A reference is # and an id, whichever file defines it.
pub fn referenced_id(reference: Str) -> Str? { reference.strip_prefix("#") }
