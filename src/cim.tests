// The vocabulary is written out again here, from README.md, and judged by what it does to a study.
import ./cim_samples {
  catalog_of, define, describe, document, equipment, fault_texts, level, point, position, value,
}
import ./catalog { Catalog, Refusal }
import ./rdf { Rdf }
import ./resolve
import ./study { Study }

fn two_points() -> Text { level("hv", "110") + point("a", "hv") + point("b", "hv") }

fn study_of(body: Str) -> Study { Study.of(resolve.resolve(catalog_of([two_points() + body]))) }

test "each class of switch makes one bus when it's closed, and needs a position" {
  class = each("Switch", "Breaker", "Disconnector", "LoadBreakSwitch", "Fuse", "Jumper")
  switch = equipment(class, "s", ["a", "b"])

  closed = study_of(switch + position("s", "false"))
  expect closed.is_clean() and closed.buses.count == 1 and closed.branches.is_empty()
  open = study_of(switch + position("s", "true"))
  expect open.is_clean() and open.islands.count == 2 and open.branches.is_empty()
  expect study_of(switch).problems == [:no_position("s")]
}

test "each class of line keeps its row, and carries supply between two buses" {
  class = each("ACLineSegment", "SeriesCompensator", "PowerTransformer")
  study = study_of(equipment(class, "l", ["a", "b"]) + equipment("EnergySource", "g", ["a"]))
  expect study.is_clean() and study.buses.count == 2 and study.is_supplied == [true]
  expect study.branches.map(branch => branch.class) == [class]
}

test "each class of source supplies its island" {
  class = each("SynchronousMachine", "ExternalNetworkInjection", "EnergySource")
  study = study_of(equipment(class, "g", ["a"]))
  expect study.is_clean() and study.is_supplied == [true, false] and study.branches.is_empty()
}

test "no other class of equipment supplies anything" {
  class = each(
    "EnergyConsumer",
    "ConformLoad",
    "NonConformLoad",
    "BusbarSection",
    "Junction",
    "LinearShuntCompensator",
  )
  study = study_of(equipment(class, "e", ["a"]))
  expect study.is_clean() and study.is_supplied == [false, false] and study.branches.is_empty()
}

test "a line or a substation holds points, and gives them no voltage" {
  class = each("Line", "Substation")
  study = study_of(define(class, "site") + point("c", "site"))
  expect study.is_clean() and study.grid.points[2].voltage is none
}

test "CIM 16 and CIM 100 are both read, and can be mixed" {
  spaces = ["http://iec.ch/TC57/2013/CIM-schema-cim16#", "http://iec.ch/TC57/CIM100#"]
  network = document(two_points() + equipment("Breaker", "s", ["a", "b"]), each(spaces))
  var objects = Catalog.new()
  objects.add("network", Rdf.parse(network))
  objects.add("positions", Rdf.parse(document(position("s", "false"), each(spaces))))
  study = Study.of(resolve.resolve(objects))
  expect study.is_clean() and study.buses.count == 1
}

// ## What only a power flow reads

const classes: List<Str> = [
  "EnergyConsumer", "ConformLoad", "NonConformLoad", "SynchronousMachine",
  "ExternalNetworkInjection", "EnergySource", "LinearShuntCompensator", "BusbarSection",
  "ACLineSegment", "SeriesCompensator", "PowerTransformer", "PowerTransformerEnd", "Breaker",
  "Terminal", "AsynchronousMachine",
]

fn faults_in(scope: Scope, body: Str) -> List<Text> {
  fault_texts(resolve.resolve(catalog_of([body], scope)).faults)
}

test "each electrical property is a fault on any class but its own, and the tables skip it" {
  (tags, owners): (List<Str>, List<Str>) = each(
    (["EnergyConsumer.p", "EnergyConsumer.q"], ["EnergyConsumer", "ConformLoad", "NonConformLoad"]),
    (["RotatingMachine.p", "RotatingMachine.q"], ["SynchronousMachine"]),
    (["ExternalNetworkInjection.p", "ExternalNetworkInjection.q"], ["ExternalNetworkInjection"]),
    (["EnergySource.activePower", "EnergySource.reactivePower"], ["EnergySource"]),
    (["LinearShuntCompensator.bPerSection"], ["LinearShuntCompensator"]),
    (["ShuntCompensator.sections"], ["LinearShuntCompensator"]),
    (["ACLineSegment.r", "ACLineSegment.x", "ACLineSegment.bch"], ["ACLineSegment"]),
    (["SeriesCompensator.r", "SeriesCompensator.x"], ["SeriesCompensator"]),
    (["PowerTransformerEnd.r", "PowerTransformerEnd.x"], ["PowerTransformerEnd"]),
    (["PowerTransformerEnd.ratedU", "TransformerEnd.Terminal"], ["PowerTransformerEnd"]),
  )
  for tag in tags {
    for class in classes {
      body = define(class, "x", value(tag, "1"))
      expect faults_in(:power_flow, body).has("x has {tag}, but is of class {class}")
        == not owners.has(class)
      expect catalog_of([body], :tables) == catalog_of([define(class, "x")], :tables)
    }
  }
}

test "only a power flow refuses its own names in an unknown namespace" {
  body = each(
    `<PowerTransformerEnd xmlns="urn:typo" rdf:ID="w"/>`,
    define("ACLineSegment", "l", `<ACLineSegment.r xmlns="urn:typo">1</ACLineSegment.r>`),
  )
  expect faults_in(:power_flow, body) fails Refusal { .. }
  expect faults_in(:tables, body) == []
}

test "only a power flow checks a winding's class, and that what's described is defined" {
  (body, fault): (Text, Text) = each(
    (describe("x", value("EnergyConsumer.p", "1")), "#x is described, but no file defines it"),
    (`<PowerTransformerEnd rdf:about="#x"/>`, "#x is described, but no file defines it"),
    (
      define("Breaker", "x") + `<PowerTransformerEnd rdf:about="#x"/>`,
      "x is of class Breaker, but is described as PowerTransformerEnd",
    ),
    (
      define("PowerTransformerEnd", "x", value("Equipment.inService", "false")),
      "x has Equipment.inService, but is of class PowerTransformerEnd",
    ),
  )
  expect faults_in(:power_flow, body) == [fault] and faults_in(:tables, body) == []
}
