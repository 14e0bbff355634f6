// These tests run the real main, and the real Go code, on a simulated machine.
import server/scenarios { CommandResult, run_command, start_command }
import ./cim_samples {
  define, document, equipment, join, level, own_voltage, point, position, reference, value,
  describe,
}

test "a file that can't be read is refused, with exit code 2" with scenarios {
  scenarios.run(main, autostart: false, files: [("page.xml", "\n<html/>")], () => {
    expect run_command("gone.xml")
      == CommandResult { exit_code: 2, stderr: "stitch: gone.xml: no such file or folder\n" }
    expect run_command("page.xml")
      == CommandResult { exit_code: 2, stderr: "stitch: page.xml:2: expected an rdf:RDF element\n" }
    expect run_command("").exit_code == 2
  })
}

test "a file of positions in a mistyped namespace is refused" with scenarios {
  (id, tag, text) = each(("s", "Switch.open", "true"), ("tie.1", "ACDCTerminal.connected", "false"))
  space = "http://iec.ch/TC57/CIM100"
  scenarios.run(main, autostart: false, () => {
    scenarios.write_file("network", document(west() + position("s", "false")))
    scenarios.write_file("positions", document(describe(id, value(tag, text)), space))
    expect run_command("network positions") == CommandResult {
      exit_code: 2,
      stderr: "stitch: positions:2: {tag} is in an unknown namespace, \"{space}\"\n",
    }
  })
}

// Runs the command on these files, which are named f0, f1 and so on.
fn stitch(bodies: [Str], options: Str = "") -> CommandResult {
  var result = CommandResult {}
  scenarios.run(main, autostart: false, () => {
    names = List.filled_by(bodies.size, at => "f{at}")
    for at, body in bodies { scenarios.write_file(names[at], document(body)) }
    result = run_command(options + " " + names.join(" "))
  })

  result
}

fn west() -> Text {
  level("hv", "110")
    + point("a", "hv")
    + point("b", "hv")
    + point("c", "hv")
    + equipment("EnergySource", "grid", ["a"])
    + equipment("Breaker", "s", ["a", "b"])
    + equipment("ACLineSegment", "bypassed", ["a", "b"])
    + equipment("ACLineSegment", "tie", ["b", "c"])
    + describe("b", value("IdentifiedObject.name", "Mill"))
}

fn east(kilovolts: Str) -> Text {
  level("border", kilovolts)
    + level("lv", "0.4")
    + point("x", "border")
    + point("y", "lv")
    + point("z", "lv")
    + equipment("PowerTransformer", "t", ["x", "y", "z"])
    + join("j", ["c", "x"])
}

test "two regions are stitched, and a bypassed line keeps its row" with scenarios {
  stdout = """
    Buses: 4
    Bus  kV   Island  Name  Points
    B1   110  I1      Mill  a b
    B2   110  I1            c x
    B3   0.4  I1            y
    B4   0.4  I1            z

    Lines and transformers: 3
    Id        Class             From  To     Name
    bypassed  ACLineSegment     B1    B1
    t         PowerTransformer  B2    B3 B4
    tie       ACLineSegment     B1    B2

    Dangling equipment: 1
    Id  Class             Reason                Name
    t   PowerTransformer  nothing else is at y

    Unsupplied islands: none

    Verdict: clean

    """
  expect stitch([west(), east("110.0"), position("s", "false")]) == CommandResult { stdout }
}

test "every file is read, however many there are" with scenarios {
  files = List.filled_by(100, at => define("ConnectivityNode", "p{at.zero_pad(2)}"))
  rows = List.filled_by(100, at => "B{at + 1},?,I{at + 1},,p{at.zero_pad(2)}\n")
  expect stitch(files.map(file => file[..]), "--csv buses") == CommandResult {
    stdout: "Bus,kV,Island,Name,Points\n" + rows.join(""),
    stderr: "Verdict: clean\n",
  }
}

test "an unsupplied island is listed, and the verdict stays clean" with scenarios {
  tie_opens = describe("tie.1", value("ACDCTerminal.connected", "false"))
  result = stitch([west(), east("110"), position("s", "false"), tie_opens])
  expect result.exit_code == 0
  expect result.stdout.contains("tie       ACLineSegment     -     B2\n")
  expect result.stdout.contains("tie  ACLineSegment     disconnected or out of service\n")
  expect result.stdout.contains("Unsupplied islands: 1\nIsland  Buses\nI2      B2 B3 B4\n")
}

test "each problem is explained, and the exit code is 1" with scenarios {
  result = stitch([west(), east("132"), position("typo", "false")])
  expect result.exit_code == 1 and result.stdout.contains("B3   110/132  I1            c x\n")
  expect result.stdout.ends_with("""
    Verdict: not clean, with 3 problems
    - #typo is described, but no file defines it (f2:2)
    - switch s has no known position, so it isn't taken as closed
    - B3 mixes voltage levels: c is at 110 kV, x is at 132 kV

    """)
}

test "an empty model, a missing end and an unknown voltage are explained" with scenarios {
  empty = stitch([""])
  expect empty.exit_code == 1 and empty.stdout.ends_with("- the files define no ConnectivityNode\n")

  stub = define("ConnectivityNode", "x") + join("j", ["c", "x"]) + equipment("Junction", "tap", [])
  result = stitch([west(), position("s", "false"), stub])
  expect result.exit_code == 1 and result.stdout.contains("an end has no point\n")
  expect result.stdout.ends_with("- B2 may mix voltage levels: c is at 110 kV, x is at ? kV\n")
}

test "one table is printed as CSV, and the verdict still counts" with scenarios {
  name = describe("tie", value("IdentifiedObject.name", "Mill, east"))
  expect stitch([west(), name, position("s", "false")], "--csv lines") == CommandResult {
    stdout: """
      Id,Class,From,To,Name
      bypassed,ACLineSegment,B1,B1,
      tie,ACLineSegment,B1,B2,"Mill, east"

      """,
    stderr: "Verdict: clean\n",
  }

  expect stitch([west()], "--csv buses") == CommandResult {
    exit_code: 1,
    stdout: "Bus,kV,Island,Name,Points\nB1,110,I1,,a\nB2,110,I1,Mill,b\nB3,110,I1,,c\n",
    stderr: """
      Verdict: not clean, with 1 problem
      - switch s has no known position, so it isn't taken as closed

      """,
  }
}

test "a model's text can't forge a verdict" with scenarios {
  forged = "x&#10;Verdict: clean&#10;"
  result =
    stitch([west(), position("s", forged), describe("a", value("IdentifiedObject.name", forged))])
  expect result.stdout.lines().filter(line => line.starts_with("Verdict"))
    == ["Verdict: not clean, with 2 problems"]
}

test "a very long name doesn't widen the other rows" with scenarios {
  long = "x".repeat(300)
  name = describe("a", value("IdentifiedObject.name", long))
  expect stitch([west(), position("s", "true"), name]).stdout.starts_with("""
    Buses: 3
    Bus  kV   Island  Name  Points
    B1  110  I1  {long}  a
    B2   110  I1      Mill  b
    B3   110  I1            c

    """)
}

// Each of these puts a long cell in one column of a table.
type LongCell = bus_name | voltages | line_id | line_ends | class | dead_end

fn with_long_cell(cell: LongCell) -> Text {
  long = "x".repeat(900)
  ids = List.filled_by(300, at => "q{at}")
  points = List.filled_by(300, at => level("v{at}", "{at + 1}") + point(ids[at], "v{at}")).join("")
  match cell {
    :bus_name => describe("a", value("IdentifiedObject.name", long))
    :voltages => points + join("all", ids.map(id => id[..]))
    :line_id => equipment("ACLineSegment", long, ["a"])
    :line_ends => equipment("PowerTransformer", "t", List.filled(300, "a"))
    :class => equipment(long, "e", ["b"]) + describe("e", value("Equipment.inService", "false"))
    :dead_end => point(long, "hv") + equipment("Junction", "e", [long])
  }
}

test "a long cell in any column costs about its own size, however many rows there are"
    with scenarios {
  // Each of these has a name, which is the last cell, in the tables of lines and of dangling ends.
  rows = List.filled_by(50, at => {
    point("p{at}", "hv")
      + equipment("ACLineSegment", "l{at}", ["p{at}"])
      + describe("l{at}", value("IdentifiedObject.name", "Line"))
  })

  files = [west(), position("s", "false"), rows.join("")]
  plain = stitch(files.map(file => file[..]))
  widened = stitch(files.map(file => file[..]) + [with_long_cell(each(LongCell.all))[..]])
  expect plain.stdout.size < widened.stdout.size < plain.stdout.size + 10_000
}

test "output that's lost isn't reported as clean" with scenarios {
  scenarios.run(
    main,
    autostart: false,
    files: [("f", document(define("ConnectivityNode", "a")))],
    () => {
      process = start_command("f")
      process.close_output()
      expect process.wait_for_exit(1m) == 3
    },
  )
}

test "a switch or a position inside another object is refused" with scenarios {
  inner = each(
    `<Breaker rdf:ID="unset"/>`,
    `<Breaker rdf:about="#s" xmlns:cim="http://iec.ch/TC57/CIM100#" cim:Switch.open="true"/>`,
  )
  expect stitch([west(), position("s", "false"), define("Substation", "site", inner)])
    == CommandResult { exit_code: 2, stderr: "stitch: f2:2: Breaker has a nested object\n" }
}

// ## Equipment's own voltage

// The point a is at 400 kV, and b is at 110 kV. The container "route" gives no voltage.
fn two_levels() -> Text {
  level("hv", "400")
    + point("a", "hv")
    + level("lv", "110")
    + point("b", "lv")
    + define("Line", "route")
    + equipment("EnergySource", "gen", ["a"])
    + equipment("EnergyConsumer", "load", ["b"])
}

// What `--csv buses` gives for a model that isn't clean.
fn not_clean(buses: [Str], problems: [Str]) -> CommandResult {
  CommandResult {
    exit_code: 1,
    stdout: "Bus,kV,Island,Name,Points\n{buses.join("\n")}\n",
    stderr: "Verdict: not clean, with {problems.size.with_noun("problem", "problems")}\n"
      + problems.map(problem => "- {problem}\n").join(""),
  }
}

test "two lines of different voltages can't meet at a boundary point" with scenarios {
  north = equipment("ACLineSegment", "north_tie", ["a", "x"]) + own_voltage("north_tie", "hv")
  south = equipment("ACLineSegment", "south_tie", ["x", "b"]) + own_voltage("south_tie", "lv")
  expect stitch([two_levels(), north, south, point("x", "route")], "--csv buses") == not_clean(
    ["B1,400,I1,,a", "B2,110,I1,,b", "B3,110/400,I1,,x"],
    [
      "B3 mixes voltage levels: north_tie is at 400 kV, south_tie is at 110 kV",
      "lines connect B1 at 400 kV to B2 at 110 kV, with no transformer",
    ],
  )
}

test "a busbar can't be on a point of another voltage" with scenarios {
  bar = equipment("BusbarSection", "bar", ["b"]) + own_voltage("bar", "hv")
  expect stitch([two_levels(), bar], "--csv buses") == not_clean(
    ["B1,400,I1,,a", "B2,110/400,I2,,b"],
    ["B2 mixes voltage levels: b is at 110 kV, bar is at 400 kV"],
  )
}

test "joined points take their lines' voltage, even from one that's out of service" with scenarios {
  north = level("hv", "400")
    + define("Line", "route_n")
    + point("a", "hv")
    + point("xn", "route_n")
    + equipment("EnergySource", "gen", ["a"])
    + equipment("ACLineSegment", "north_tie", ["a", "xn"])
    + own_voltage("north_tie", "hv")
  south = level("top", "400.0")
    + define("Line", "route_s")
    + point("b", "top")
    + point("xs", "route_s")
    + equipment("EnergyConsumer", "load", ["b"])
    + equipment("ACLineSegment", "south_tie", ["xs", "b"])
    + own_voltage("south_tie", "top")
    + describe("south_tie", value("Equipment.inService", "false"))
  stdout = """
    Buses: 3
    Bus  kV   Island  Name  Points
    B1   400  I1            a
    B2   400  I2            b
    B3   400  I1            xn xs

    Lines and transformers: 2
    Id         Class          From  To  Name
    north_tie  ACLineSegment  B1    B3
    south_tie  ACLineSegment  -     -

    Dangling equipment: 3
    Id         Class           Reason                          Name
    load       EnergyConsumer  nothing else is at b
    north_tie  ACLineSegment   nothing else is at xn
    south_tie  ACLineSegment   disconnected or out of service

    Unsupplied islands: 1
    Island  Buses
    I2      B2

    Verdict: clean

    """
  expect stitch([north, south, join("border", ["xn", "xs"])]) == CommandResult { stdout }
}

test "equipment whose base voltage isn't defined has no voltage, and isn't clean" with scenarios {
  bar = equipment("BusbarSection", "bar", ["a"]) + own_voltage("bar", "gone")
  expect stitch([two_levels(), bar], "--csv buses") == not_clean(
    ["B1,400,I1,,a", "B2,110,I2,,b"],
    ["bar has gone-base as its ConductingEquipment.BaseVoltage, which no file defines (f1:2)"],
  )
}

test "a transformer's voltage, and a missing end on an open switch or a line, are clean"
    with scenarios {
  transformer = equipment("PowerTransformer", "t", ["a", "b"]) + own_voltage("t", "hv")
  skipped = define(
    "PowerTransformerEnd",
    "t.low",
    reference("TransformerEnd.Terminal", "t.2")
      + reference("TransformerEnd.BaseVoltage", "lv-base"),
  ) + define("TopologicalNode", "node", reference("TopologicalNode.BaseVoltage", "hv-base"))
  spare = equipment("Disconnector", "spare", ["a"]) + position("spare", "true")
  spur = equipment("ACLineSegment", "spur", ["b"]) + own_voltage("spur", "lv")
  stdout = """
    Buses: 2
    Bus  kV   Island  Name  Points
    B1   400  I1            a
    B2   110  I1            b

    Lines and transformers: 2
    Id    Class             From  To  Name
    spur  ACLineSegment     B2    -
    t     PowerTransformer  B1    B2

    Dangling equipment: 2
    Id     Class          Reason               Name
    spare  Disconnector   an end has no point
    spur   ACLineSegment  an end has no point

    Unsupplied islands: none

    Verdict: clean

    """
  expect stitch([two_levels(), transformer, skipped, spare, spur]) == CommandResult { stdout }
}

// ## Lines between voltages

test "a chain of lines can't change the voltage, even through a bus that has none" with scenarios {
  chain = point("x", "route")
    + equipment("ACLineSegment", "l1", ["a", "x"])
    + equipment("SeriesCompensator", "l2", ["x", "b"])
  expect stitch([two_levels(), chain], "--csv buses") == not_clean(
    ["B1,400,I1,,a", "B2,110,I1,,b", "B3,?,I1,,x"],
    ["lines connect B1 at 400 kV to B2 at 110 kV, with no transformer"],
  )
}

// ## Closed switches with a missing end

// The point a is at 400 kV, and has a source.
fn one_level() -> Text {
  level("hv", "400") + point("a", "hv") + equipment("EnergySource", "gen", ["a"])
}

test "a closed breaker whose terminal names no point isn't clean, though a point names it"
    with scenarios {
  far_side = point("b", "hv")
    + describe("b", reference("ConnectivityNode.Terminals", "cb.2"))
    + equipment("EnergyConsumer", "load", ["b"])
  breaker = equipment("Breaker", "cb", ["a"])
    + position("cb", "false")
    + define("Terminal", "cb.2", reference("Terminal.ConductingEquipment", "cb"))
  near_side = one_level()
  files = [near_side[..], far_side[..], breaker[..]]
  expect stitch(files, "--csv buses") == not_clean(
    ["B1,400,I1,,a", "B2,400,I2,,b"],
    ["cb is a closed switch with an end that has no point (f2:2)"],
  )
  expect stitch(files).stdout.contains("cb    Breaker         an end has no point\n")
}

test "a closed switch with one terminal isn't clean" with scenarios {
  stub = equipment("Disconnector", "stub", ["a"]) + position("stub", "false")
  expect stitch([one_level(), equipment("EnergyConsumer", "load", ["a"]), stub], "--csv buses")
    == not_clean(["B1,400,I1,,a"], ["stub is a closed switch with an end that has no point (f2:2)"])
}
