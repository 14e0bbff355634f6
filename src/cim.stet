// The subset of the Common Information Model that this program reads.

pub type Kind =
  | base_voltage
  | voltage_level
  | bay
  | container  // It holds points, and gives them no voltage.
  | point
  | terminal
  | join
  | switch
  | line
  | transformer
  | source
  | load
  | passive
  | winding
  | unknown

pub fn Kind.is_equipment(self) -> Bool {
  self is :switch | :line | :transformer | :source | :load | :passive
}

pub table kind_of(class: Str) -> Kind {
  "BaseVoltage"                          => :base_voltage
  "VoltageLevel"                         => :voltage_level
  "Bay"                                  => :bay
  "Line" or "Substation"                 => :container
  "ConnectivityNode"                     => :point
  "Terminal"                             => :terminal
  "BoundaryJoin"                         => :join
  "Switch" or "Breaker" or "Disconnector" or "LoadBreakSwitch" or "Fuse" or "Jumper" => :switch
  "ACLineSegment" or "SeriesCompensator" => :line
  "PowerTransformer"                     => :transformer
  "SynchronousMachine" or "ExternalNetworkInjection" or "EnergySource" => :source
  "EnergyConsumer" or "ConformLoad" or "NonConformLoad" => :load
  "BusbarSection" or "Junction" or "LinearShuntCompensator" => :passive
  "PowerTransformerEnd"                  => :winding
  else                                   => :unknown
}

// What a property is read for.
pub type Purpose =
  | network         // the tables, and a power flow's case too
  | case_number     // just a case, as a number
  | case_reference  // just a case, as a reference to another object

pub table Property | tag: Str                                     | purpose: Purpose {
  label            | "IdentifiedObject.name"                      | :network
  nominal_voltage  | "BaseVoltage.nominalVoltage"                 | :network
  base_voltage     | "VoltageLevel.BaseVoltage"                   | :network
  voltage_level    | "Bay.VoltageLevel"                           | :network
  container        | "ConnectivityNode.ConnectivityNodeContainer" | :network
  equipment        | "Terminal.ConductingEquipment"               | :network
  point            | "Terminal.ConnectivityNode"                  | :network
  sequence_number  | "ACDCTerminal.sequenceNumber"                | :network
  connected        | "ACDCTerminal.connected"                     | :network
  in_service       | "Equipment.inService"                        | :network
  own_voltage      | "ConductingEquipment.BaseVoltage"            | :network
  open             | "Switch.open"                                | :network
  operating_mode   | "SynchronousMachine.operatingMode"           | :network
  unit             | "RotatingMachine.GeneratingUnit"             | :network
  joined_point     | "BoundaryJoin.ConnectivityNode"              | :network
  load_p           | "EnergyConsumer.p"                           | :case_number
  load_q           | "EnergyConsumer.q"                           | :case_number
  machine_p        | "RotatingMachine.p"                          | :case_number
  machine_q        | "RotatingMachine.q"                          | :case_number
  injection_p      | "ExternalNetworkInjection.p"                 | :case_number
  injection_q      | "ExternalNetworkInjection.q"                 | :case_number
  source_p         | "EnergySource.activePower"                   | :case_number
  source_q         | "EnergySource.reactivePower"                 | :case_number
  section_b        | "LinearShuntCompensator.bPerSection"         | :case_number
  sections         | "ShuntCompensator.sections"                  | :case_number
  line_r           | "ACLineSegment.r"                            | :case_number
  line_x           | "ACLineSegment.x"                            | :case_number
  line_b           | "ACLineSegment.bch"                          | :case_number
  series_r         | "SeriesCompensator.r"                        | :case_number
  series_x         | "SeriesCompensator.x"                        | :case_number
  winding_terminal | "TransformerEnd.Terminal"                    | :case_reference
  rated_voltage    | "PowerTransformerEnd.ratedU"                 | :case_number
  winding_r        | "PowerTransformerEnd.r"                      | :case_number
  winding_x        | "PowerTransformerEnd.x"                      | :case_number
}

pub type Placement =
  | read
  | skipped    // CIM gives it to a class that isn't supported, so it's no mistake.
  | misplaced  // It would never be read, so its id or the object's class is wrong.

// What becomes of a property on an object of this kind and class.
pub fn placement(property: Property, kind: Kind, class: Str) -> Placement {
  is_read = match property {
    :label => true
    :nominal_voltage => kind is :base_voltage
    :base_voltage => kind is :voltage_level
    :voltage_level => kind is :bay
    :container => kind is :point
    :equipment | :point | :sequence_number | :connected => kind is :terminal
    :in_service | :own_voltage => kind.is_equipment() or kind is :unknown
    :open => kind is :switch
    :operating_mode | :unit => kind is :source and class == "SynchronousMachine"
    :joined_point => kind is :join
    :load_p | :load_q => kind is :load
    :machine_p | :machine_q => kind is :source and class == "SynchronousMachine"
    :injection_p | :injection_q => kind is :source and class == "ExternalNetworkInjection"
    :source_p | :source_q => kind is :source and class == "EnergySource"
    :section_b | :sections => kind is :passive and class == "LinearShuntCompensator"
    :line_r | :line_x | :line_b => kind is :line and class == "ACLineSegment"
    :series_r | :series_x => kind is :line and class == "SeriesCompensator"
    :winding_terminal | :rated_voltage | :winding_r | :winding_x => kind is :winding
  }

  if is_read { return :read }
  is_skipped = kind is :unknown and match property {
    :unit => true
    :connected | :sequence_number => class is "DCTerminal" | "ACDCConverterDCTerminal"
    else => false
  }

  if is_skipped { :skipped } else { :misplaced }
}

// How much is read. Only a power flow needs windings and electrical values, so for the tables
// they're like any other class or property that isn't supported.
pub type Scope = tables | power_flow

pub fn Scope.reads(self, property: Property) -> Bool {
  self is :power_flow or property.purpose is :network
}

pub fn Scope.kind_of(self, class: Str) -> Kind {
  kind = kind_of(class)
  if kind is :winding and self is :tables { :unknown } else { kind }
}

pub fn Property.can_disconnect(self) -> Bool { self is :connected | :in_service | :open }

pub const own_namespace = "urn:grid-stitcher#"

// CIM 16 and CIM 100, which CGMES 2.4 and 3 use, and this program's own for boundary joins.
pub fn is_known_namespace(space: Str) -> Bool {
  space is "http://iec.ch/TC57/2013/CIM-schema-cim16#" | "http://iec.ch/TC57/CIM100#"
    or space == own_namespace
}

pub fn find_property(tag: Str) -> Property? {
  claim every property: Property { (result == property) == (property.tag == tag) }

  Property.all.first_where(property => property.tag == tag)
}

// A reference is # and an id, whichever file defines it.
pub fn referenced_id(reference: Str) -> Str? { reference.strip_prefix("#") }
