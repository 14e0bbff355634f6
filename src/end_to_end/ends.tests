// Equipment's ends: their order, and those that are missing, extra or in doubt.
import server/scenarios { CommandResult }
import ../cim_samples {
  define, describe, equipment, level, out_of_service, point, position, reference, sequence_number,
  value,
}
import ../main { buses_with_problems, clean, not_clean, stitch }

// The point a is at 400 kV, and has a source.
fn one_level() -> Text {
  level("hv", "400") + point("a", "hv") + equipment("EnergySource", "gen", ["a"])
}

test "a closed breaker whose terminal names no point isn't clean, though a point names it"
    with scenarios {
  far_side = point("b", "hv")
    + describe("b", reference("ConnectivityNode.Terminals", "cb.2"))
    + equipment("EnergyConsumer", "load", ["b"])
  breaker = equipment("Breaker", "cb", ["a"])
    + position("cb", "false")
    + define("Terminal", "cb.2", reference("Terminal.ConductingEquipment", "cb"))
  near_side = one_level()
  files = [near_side[..], far_side[..], breaker[..]]
  expect stitch(files, "--csv buses") == buses_with_problems(
    ["B1,400,I1,,a", "B2,400,I2,,b"],
    ["cb is a closed switch with an end that has no point (f2:2)"],
  )
  expect stitch(files).stdout.contains("cb    Breaker         an end has no point\n")
}

test "a closed switch with one terminal isn't clean" with scenarios {
  stub = equipment("Disconnector", "stub", ["a"]) + position("stub", "false")
  expect stitch([one_level(), equipment("EnergyConsumer", "load", ["a"]), stub], "--csv buses")
    == buses_with_problems(
      ["B1,400,I1,,a"],
      ["stub is a closed switch with an end that has no point (f2:2)"],
    )
}

test "ends go by their sequence numbers, and the last --csv picks the table" with scenarios {
  grid = level("hv", "110")
    + level("lv", "20")
    + point("a", "hv")
    + point("b", "hv")
    + point("c", "lv")
    + point("d", "lv")
    + equipment("ACLineSegment", "back", ["a", "b"])
    + describe("back", value("IdentifiedObject.name", "Mill, east"))
    + sequence_number("back.1", 2)
    + sequence_number("back.2", 1)
    + equipment("ACLineSegment", "spur", ["b"])
    + sequence_number("spur.1", 2)
    + equipment("PowerTransformer", "t", ["b", "c", "d"])
    + sequence_number("t.3", 1)
  stdout = """
    Id,Class,From,To,Name
    back,ACLineSegment,B2,B1,"Mill, east"
    spur,ACLineSegment,-,B2,
    t,PowerTransformer,B4,B2 B3,

    """
  expect stitch([grid], "--csv buses --csv lines") == CommandResult { stdout, stderr: clean }
}

test "each fault in equipment and its terminals is reported, in the order of the ids"
    with scenarios {
  grid = level("hv", "110")
    + point("a", "hv")
    + point("b", "hv")
    + equipment("Recloser", "r", ["a", "b"])
    + equipment("ACLineSegment", "l", ["a", "b"])
    + equipment("EnergySource", "g", ["a", "b"])
    + equipment("Breaker", "cb", ["a", "gone"])
    + define("Terminal", "stray")
    + position("l", "false")
    + position("cb", "false")
    + out_of_service("cb")
  tables = """
    Buses: 2
    Bus  kV   Island  Name  Points
    B1   110  I1            a
    B2   110  I2            b

    Lines and transformers: 1
    Id  Class          From  To  Name
    l   ACLineSegment  -     -

    Dangling equipment: 4
    Id  Class          Reason                          Name
    cb  Breaker        disconnected or out of service
    g   EnergySource   disconnected or out of service
    l   ACLineSegment  disconnected or out of service
    r   Recloser       nothing else is at a

    Unsupplied islands: 2
    Island  Buses
    I1      B1
    I2      B2

    """
  verdict = not_clean([
    "cb is a closed switch with an end that has no point (f0:15)",
    "cb.2 has gone as its Terminal.ConnectivityNode, which no file defines (f0:17)",
    "g has 2 terminals, and should have 1 (f0:12)",
    "l has Switch.open, but is of class ACLineSegment (f0:9)",
    "r is of class Recloser, which isn't supported (f0:6)",
    "stray has no Terminal.ConductingEquipment (f0:18)",
  ])
  expect stitch([grid]) == CommandResult { exit_code: 1, stdout: "{tables}\n{verdict}" }
}
