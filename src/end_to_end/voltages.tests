// The voltages that containers and equipment give, and where they may differ.
import server/scenarios { CommandResult }
import ../cim_samples {
  define, equipment, join, level, out_of_service, own_voltage, point, position, reference,
}
import ../main { buses_with_problems, clean, stitch }

// The point a is at 400 kV, and b is at 110 kV. The container "route" gives no voltage.
fn two_levels() -> Text {
  level("hv", "400")
    + point("a", "hv")
    + level("lv", "110")
    + point("b", "lv")
    + define("Line", "route")
    + equipment("EnergySource", "gen", ["a"])
    + equipment("EnergyConsumer", "load", ["b"])
}

test "two lines of different voltages can't meet at a boundary point" with scenarios {
  north = equipment("ACLineSegment", "north_tie", ["a", "x"]) + own_voltage("north_tie", "hv")
  south = equipment("ACLineSegment", "south_tie", ["x", "b"]) + own_voltage("south_tie", "lv")
  expect stitch([two_levels(), north, south, point("x", "route")], "--csv buses")
    == buses_with_problems(
      ["B1,400,I1,,a", "B2,110,I1,,b", "B3,110/400,I1,,x"],
      [
        "B3 mixes voltage levels: north_tie is at 400 kV, south_tie is at 110 kV",
        "lines connect B1 at 400 kV to B2 at 110 kV, with no transformer",
      ],
    )
}

test "a busbar can't be on a point of another voltage" with scenarios {
  bar = equipment("BusbarSection", "bar", ["b"]) + own_voltage("bar", "hv")
  expect stitch([two_levels(), bar], "--csv buses") == buses_with_problems(
    ["B1,400,I1,,a", "B2,110/400,I2,,b"],
    ["B2 mixes voltage levels: b is at 110 kV, bar is at 400 kV"],
  )
}

test "joined points take their lines' voltage, even from one that's out of service" with scenarios {
  north = level("hv", "400")
    + define("Line", "route_n")
    + point("a", "hv")
    + point("xn", "route_n")
    + equipment("EnergySource", "gen", ["a"])
    + equipment("ACLineSegment", "north_tie", ["a", "xn"])
    + own_voltage("north_tie", "hv")
  south = level("top", "400.0")
    + define("Line", "route_s")
    + point("b", "top")
    + point("xs", "route_s")
    + equipment("EnergyConsumer", "load", ["b"])
    + equipment("ACLineSegment", "south_tie", ["xs", "b"])
    + own_voltage("south_tie", "top")
    + out_of_service("south_tie")
  stdout = """
    Buses: 3
    Bus  kV   Island  Name  Points
    B1   400  I1            a
    B2   400  I2            b
    B3   400  I1            xn xs

    Lines and transformers: 2
    Id         Class          From  To  Name
    north_tie  ACLineSegment  B1    B3
    south_tie  ACLineSegment  -     -

    Dangling equipment: 3
    Id         Class           Reason                          Name
    load       EnergyConsumer  nothing else is at b
    north_tie  ACLineSegment   nothing else is at xn
    south_tie  ACLineSegment   disconnected or out of service

    Unsupplied islands: 1
    Island  Buses
    I2      B2

    Verdict: clean

    """
  expect stitch([north, south, join("border", ["xn", "xs"])]) == CommandResult { stdout }
}

test "equipment whose base voltage isn't defined has no voltage, and isn't clean" with scenarios {
  bar = equipment("BusbarSection", "bar", ["a"]) + own_voltage("bar", "gone")
  expect stitch([two_levels(), bar], "--csv buses") == buses_with_problems(
    ["B1,400,I1,,a", "B2,110,I2,,b"],
    ["bar has gone-base as its ConductingEquipment.BaseVoltage, which no file defines (f1:2)"],
  )
}

test "a transformer's voltage, and a missing end on an open switch or a line, are clean"
    with scenarios {
  transformer = equipment("PowerTransformer", "t", ["a", "b"]) + own_voltage("t", "hv")
  skipped = define(
    "PowerTransformerEnd",
    "t.low",
    reference("TransformerEnd.Terminal", "t.2")
      + reference("TransformerEnd.BaseVoltage", "lv-base"),
  ) + define("TopologicalNode", "node", reference("TopologicalNode.BaseVoltage", "hv-base"))
  spare = equipment("Disconnector", "spare", ["a"]) + position("spare", "true")
  spur = equipment("ACLineSegment", "spur", ["b"]) + own_voltage("spur", "lv")
  stdout = """
    Buses: 2
    Bus  kV   Island  Name  Points
    B1   400  I1            a
    B2   110  I1            b

    Lines and transformers: 2
    Id    Class             From  To  Name
    spur  ACLineSegment     B2    -
    t     PowerTransformer  B1    B2

    Dangling equipment: 2
    Id     Class          Reason               Name
    spare  Disconnector   an end has no point
    spur   ACLineSegment  an end has no point

    Unsupplied islands: none

    Verdict: clean

    """
  expect stitch([two_levels(), transformer, skipped, spare, spur]) == CommandResult { stdout }
}

test "a chain of lines can't change the voltage, even through a bus that has none" with scenarios {
  chain = point("x", "route")
    + equipment("ACLineSegment", "l1", ["a", "x"])
    + equipment("SeriesCompensator", "l2", ["x", "b"])
  expect stitch([two_levels(), chain], "--csv buses") == buses_with_problems(
    ["B1,400,I1,,a", "B2,110,I1,,b", "B3,?,I1,,x"],
    ["lines connect B1 at 400 kV to B2 at 110 kV, with no transformer"],
  )
}
