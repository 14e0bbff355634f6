// The vocabulary is written out again here, from README.md, and judged by what it does to a study.
import ./cim_samples { catalog_of, define, document, equipment, level, point, position }
import ./catalog { Catalog }
import ./rdf { Rdf }
import ./resolve
import ./study { Study }

fn two_points() -> Text { level("hv", "110") + point("a", "hv") + point("b", "hv") }

fn study_of(body: Str) -> Study { Study.of(resolve.resolve(catalog_of([two_points() + body]))) }

test "each class of switch makes one bus when it's closed, and needs a position" {
  class = each("Switch", "Breaker", "Disconnector", "LoadBreakSwitch", "Fuse", "Jumper")
  switch = equipment(class, "s", ["a", "b"])

  closed = study_of(switch + position("s", "false"))
  expect closed.is_clean() and closed.buses.count == 1 and closed.branches.is_empty()
  open = study_of(switch + position("s", "true"))
  expect open.is_clean() and open.islands.count == 2 and open.branches.is_empty()
  expect study_of(switch).problems == [:no_position("s")]
}

test "each class of line keeps its row, and carries supply between two buses" {
  class = each("ACLineSegment", "SeriesCompensator", "PowerTransformer")
  study = study_of(equipment(class, "l", ["a", "b"]) + equipment("EnergySource", "g", ["a"]))
  expect study.is_clean() and study.buses.count == 2 and study.is_supplied == [true]
  expect study.branches.map(branch => branch.class) == [class]
}

test "each class of source supplies its island" {
  class = each("SynchronousMachine", "ExternalNetworkInjection", "EnergySource")
  study = study_of(equipment(class, "g", ["a"]))
  expect study.is_clean() and study.is_supplied == [true, false] and study.branches.is_empty()
}

test "no other class of equipment supplies anything" {
  class = each(
    "EnergyConsumer",
    "ConformLoad",
    "NonConformLoad",
    "BusbarSection",
    "Junction",
    "LinearShuntCompensator",
  )
  study = study_of(equipment(class, "e", ["a"]))
  expect study.is_clean() and study.is_supplied == [false, false] and study.branches.is_empty()
}

test "a line or a substation holds points, and gives them no voltage" {
  class = each("Line", "Substation")
  study = study_of(define(class, "site") + point("c", "site"))
  expect study.is_clean() and study.grid.points[2].voltage is none
}

test "CIM 16 and CIM 100 are both read, and can be mixed" {
  spaces = ["http://iec.ch/TC57/2013/CIM-schema-cim16#", "http://iec.ch/TC57/CIM100#"]
  network = document(two_points() + equipment("Breaker", "s", ["a", "b"]), each(spaces))
  var objects = Catalog.new()
  objects.add("network", Rdf.parse(network))
  objects.add("positions", Rdf.parse(document(position("s", "false"), each(spaces))))
  study = Study.of(resolve.resolve(objects))
  expect study.is_clean() and study.buses.count == 1
}
