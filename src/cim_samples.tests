// Writes CIM/XML for the tests.
import ./catalog { Catalog, Fault }
import ./cim { Scope }
import ./rdf { Rdf }

const prefixes =
  `xmlns:rdf="http://www.w3.org/1999/02/22-rdf-syntax-ns#" xmlns:st="urn:grid-stitcher#"`

// The first object is on line 2. Names with no prefix are in `space`.
pub fn document(body: Str, space: Str = "http://iec.ch/TC57/CIM100#") -> Text {
  "<rdf:RDF {prefixes} xmlns=\"{space}\">\n{body}\n</rdf:RDF>\n"
}

// Reads each body as a file, and names those f0, f1 and so on.
pub fn catalog_of(bodies: [Str], scope: Scope = :tables) -> Catalog {
  var catalog = Catalog.new(scope)
  for at, body in bodies { catalog.add("f{at}", Rdf.parse(document(body))) }
  catalog
}

// Each fault's id and message, without its place.
pub fn fault_texts(faults: [Fault]) -> List<Text> {
  faults.map(fault => "{fault.id} {fault.message}")
}

pub fn define(class: Str, id: Str, properties: Str = "") -> Text {
  "<{class} rdf:ID=\"{id}\">{properties}</{class}>\n"
}

pub fn describe(id: Str, properties: Str) -> Text {
  "<rdf:Description rdf:about=\"#{id}\">{properties}</rdf:Description>\n"
}

pub fn value(property: Str, text: Str) -> Text { "<{property}>{text}</{property}>" }

pub fn reference(property: Str, id: Str) -> Text { "<{property} rdf:resource=\"#{id}\"/>" }

// Gives an object some of a class's properties, which are written as in "r=1.2 x=12".
pub fn values(id: Str, class: Str, pairs: Str) -> Text {
  properties = pairs.words().map(pair => {
    (name, some(text)) = pair.cut('=') else panic("{pair} has no value")
    value("{class}.{name}", text)
  })

  describe(id, properties.join(""))
}

pub fn position(id: Str, is_open: Str) -> Text { describe(id, value("Switch.open", is_open)) }

pub fn in_service(id: Str) -> Text { describe(id, value("Equipment.inService", "true")) }

pub fn out_of_service(id: Str) -> Text { describe(id, value("Equipment.inService", "false")) }

// Runs the test once with the equipment in service, and once with it out of service.
pub fn each_service(id: Str) -> Text { each(in_service(id), out_of_service(id)) }

pub fn unplug(terminal: Str) -> Text {
  describe(terminal, value("ACDCTerminal.connected", "false"))
}

pub fn sequence_number(terminal: Str, number: Int) -> Text {
  describe(terminal, value("ACDCTerminal.sequenceNumber", "{number}"))
}

pub fn mode(machine: Str, name: Str) -> Text {
  address = "http://iec.ch/TC57/CIM100#SynchronousMachineOperatingMode.{name}"
  describe(machine, "<SynchronousMachine.operatingMode rdf:resource=\"{address}\"/>")
}

pub fn base_voltage(id: Str, kilovolts: Str) -> Text {
  define("BaseVoltage", id, value("BaseVoltage.nominalVoltage", kilovolts))
}

// A voltage level, and a base voltage of its own.
pub fn level(id: Str, kilovolts: Str) -> Text {
  base_voltage("{id}-base", kilovolts)
    + define("VoltageLevel", id, reference("VoltageLevel.BaseVoltage", "{id}-base"))
}

// Gives equipment the base voltage of a level, as its own.
pub fn own_voltage(id: Str, level_id: Str) -> Text {
  describe(id, reference("ConductingEquipment.BaseVoltage", "{level_id}-base"))
}

// Makes a machine part of a generating unit.
pub fn in_unit(id: Str, unit: Str) -> Text {
  describe(id, reference("RotatingMachine.GeneratingUnit", unit))
}

pub fn point(id: Str, container: Str) -> Text {
  define("ConnectivityNode", id, reference("ConnectivityNode.ConnectivityNodeContainer", container))
}

// Equipment, with terminals whose ids are its own and .1, .2 and so on.
pub fn equipment(class: Str, id: Str, points: [Str]) -> Text {
  var text = define(class, id)
  for at, point_id in points {
    properties = reference("Terminal.ConductingEquipment", id)
      + reference("Terminal.ConnectivityNode", point_id)
    text.add(define("Terminal", "{id}.{at + 1}", properties))
  }

  text
}

pub fn join(id: Str, points: [Str]) -> Text {
  properties = points.map(point_id => reference("st:BoundaryJoin.ConnectivityNode", point_id))
  define("st:BoundaryJoin", id, properties.join(""))
}

// A PowerTransformerEnd, with values as in "ratedU=110 r=0 x=1".
pub fn winding(id: Str, terminal: Str, pairs: Str) -> Text {
  define("PowerTransformerEnd", id, reference("TransformerEnd.Terminal", terminal))
    + values(id, "PowerTransformerEnd", pairs)
}
