// These tests run the real main, and the real Go code, on a simulated machine.
import server/scenarios { CommandResult, run_command, start_command }
import ./cim_samples {
  define, describe, document, equipment, in_service, in_unit, join, level, mode, out_of_service,
  own_voltage, point, position, reference, unplug, value, values, winding,
}
import ./flow_samples { injection, line, load, machine, shunt, transformer }

test "a file that can't be read is refused, with exit code 2" with scenarios {
  scenarios.run(main, autostart: false, files: [("page.xml", "\n<html/>")], () => {
    expect run_command("gone.xml")
      == CommandResult { exit_code: 2, stderr: "stitch: gone.xml: no such file or folder\n" }
    expect run_command("page.xml")
      == CommandResult { exit_code: 2, stderr: "stitch: page.xml:2: expected an rdf:RDF element\n" }
    expect run_command("").exit_code == 2
  })
}

test "a file of positions in a mistyped namespace is refused" with scenarios {
  (id, tag, text) = each(("s", "Switch.open", "true"), ("tie.1", "ACDCTerminal.connected", "false"))
  space = "http://iec.ch/TC57/CIM100"
  scenarios.run(main, autostart: false, () => {
    scenarios.write_file("network", document(west() + position("s", "false")))
    scenarios.write_file("positions", document(describe(id, value(tag, text)), space))
    expect run_command("network positions") == CommandResult {
      exit_code: 2,
      stderr: "stitch: positions:2: {tag} is in an unknown namespace, \"{space}\"\n",
    }
  })
}

// Runs the command on these files, which are named f0, f1 and so on.
fn stitch(bodies: [Str], options: Str = "") -> CommandResult {
  var result = CommandResult {}
  scenarios.run(main, autostart: false, () => {
    names = List.filled_by(bodies.size, at => "f{at}")
    for at, body in bodies { scenarios.write_file(names[at], document(body)) }
    result = run_command(options + " " + names.join(" "))
  })

  result
}

const clean = "Verdict: clean\n"

fn not_clean(problems: [Str]) -> Text {
  "Verdict: not clean, with {problems.size.with_noun("problem", "problems")}\n"
    + problems.map(problem => "- {problem}\n").join("")
}

// What `--csv buses` gives for a model that isn't clean.
fn buses_with_problems(buses: [Str], problems: [Str]) -> CommandResult {
  stdout = "Bus,kV,Island,Name,Points\n{buses.join("\n")}\n"
  CommandResult { exit_code: 1, stdout, stderr: not_clean(problems) }
}

// What `--case` gives for a model that has one problem.
fn no_case(problem: Str) -> CommandResult {
  CommandResult { exit_code: 1, stderr: not_clean([problem]) }
}

// A line from a to a town at b, with no source yet.
fn town() -> Text {
  level("hv", "110")
    + point("a", "hv")
    + point("b", "hv")
    + line("tie", ["a", "b"])
    + load("town", "b", "p=40 q=10")
}

fn west() -> Text {
  level("hv", "110")
    + point("a", "hv")
    + point("b", "hv")
    + point("c", "hv")
    + equipment("EnergySource", "grid", ["a"])
    + equipment("Breaker", "s", ["a", "b"])
    + equipment("ACLineSegment", "bypassed", ["a", "b"])
    + equipment("ACLineSegment", "tie", ["b", "c"])
    + describe("b", value("IdentifiedObject.name", "Mill"))
}

fn east(kilovolts: Str) -> Text {
  level("border", kilovolts)
    + level("lv", "0.4")
    + point("x", "border")
    + point("y", "lv")
    + point("z", "lv")
    + equipment("PowerTransformer", "t", ["x", "y", "z"])
    + join("j", ["c", "x"])
}

test "two regions are stitched, and a bypassed line keeps its row" with scenarios {
  stdout = """
    Buses: 4
    Bus  kV   Island  Name  Points
    B1   110  I1      Mill  a b
    B2   110  I1            c x
    B3   0.4  I1            y
    B4   0.4  I1            z

    Lines and transformers: 3
    Id        Class             From  To     Name
    bypassed  ACLineSegment     B1    B1
    t         PowerTransformer  B2    B3 B4
    tie       ACLineSegment     B1    B2

    Dangling equipment: 1
    Id  Class             Reason                Name
    t   PowerTransformer  nothing else is at y

    Unsupplied islands: none

    Verdict: clean

    """
  expect stitch([west(), east("110.0"), position("s", "false")]) == CommandResult { stdout }
}

test "every file is read, however many there are" with scenarios {
  files = List.filled_by(100, at => define("ConnectivityNode", "p{at.zero_pad(2)}"))
  rows = List.filled_by(100, at => "B{at + 1},?,I{at + 1},,p{at.zero_pad(2)}\n")
  expect stitch(files.map(file => file[..]), "--csv buses")
    == CommandResult { stdout: "Bus,kV,Island,Name,Points\n" + rows.join(""), stderr: clean }
}

test "an unsupplied island is listed, and the verdict stays clean" with scenarios {
  tie_opens = unplug("tie.1")
  result = stitch([west(), east("110"), position("s", "false"), tie_opens])
  expect result.exit_code == 0
  expect result.stdout.contains("tie       ACLineSegment     -     B2\n")
  expect result.stdout.contains("tie  ACLineSegment     disconnected or out of service\n")
  expect result.stdout.contains("Unsupplied islands: 1\nIsland  Buses\nI2      B2 B3 B4\n")
}

test "each problem is explained, and the exit code is 1" with scenarios {
  result = stitch([west(), east("132"), position("typo", "false")])
  expect result.exit_code == 1 and result.stdout.contains("B3   110/132  I1            c x\n")
  expect result.stdout.ends_with(not_clean([
    "#typo is described, but no file defines it (f2:2)",
    "switch s has no known position, so it isn't taken as closed",
    "B3 mixes voltage levels: c is at 110 kV, x is at 132 kV",
  ]))
}

test "an empty model, a missing end and an unknown voltage are explained" with scenarios {
  empty = stitch([""])
  expect empty.exit_code == 1 and empty.stdout.ends_with("- the files define no ConnectivityNode\n")

  stub = define("ConnectivityNode", "x") + join("j", ["c", "x"]) + equipment("Junction", "tap", [])
  result = stitch([west(), position("s", "false"), stub])
  expect result.exit_code == 1 and result.stdout.contains("an end has no point\n")
  expect result.stdout.ends_with("- B2 may mix voltage levels: c is at 110 kV, x is at ? kV\n")
}

test "one table is printed as CSV, and the verdict still counts" with scenarios {
  name = describe("tie", value("IdentifiedObject.name", "Mill, east"))
  expect stitch([west(), name, position("s", "false")], "--csv lines") == CommandResult {
    stdout: """
      Id,Class,From,To,Name
      bypassed,ACLineSegment,B1,B1,
      tie,ACLineSegment,B1,B2,"Mill, east"

      """,
    stderr: clean,
  }

  expect stitch([west()], "--csv buses") == buses_with_problems(
    ["B1,110,I1,,a", "B2,110,I1,Mill,b", "B3,110,I1,,c"],
    ["switch s has no known position, so it isn't taken as closed"],
  )
}

test "a model's text can't forge a verdict" with scenarios {
  forged = "x&#10;Verdict: clean&#10;"
  result =
    stitch([west(), position("s", forged), describe("a", value("IdentifiedObject.name", forged))])
  expect result.stdout.lines().filter(line => line.starts_with("Verdict"))
    == ["Verdict: not clean, with 2 problems"]
}

test "a very long name doesn't widen the other rows" with scenarios {
  long = "x".repeat(300)
  name = describe("a", value("IdentifiedObject.name", long))
  expect stitch([west(), position("s", "true"), name]).stdout.starts_with("""
    Buses: 3
    Bus  kV   Island  Name  Points
    B1  110  I1  {long}  a
    B2   110  I1      Mill  b
    B3   110  I1            c

    """)
}

// Each of these puts a long cell in one column of a table.
type LongCell = bus_name | voltages | line_id | line_ends | class | dead_end

fn with_long_cell(cell: LongCell) -> Text {
  long = "x".repeat(900)
  ids = List.filled_by(300, at => "q{at}")
  points = List.filled_by(300, at => level("v{at}", "{at + 1}") + point(ids[at], "v{at}")).join("")
  match cell {
    :bus_name => describe("a", value("IdentifiedObject.name", long))
    :voltages => points + join("all", ids.map(id => id[..]))
    :line_id => equipment("ACLineSegment", long, ["a"])
    :line_ends => equipment("PowerTransformer", "t", List.filled(300, "a"))
    :class => equipment(long, "e", ["b"]) + out_of_service("e")
    :dead_end => point(long, "hv") + equipment("Junction", "e", [long])
  }
}

test "a long cell in any column costs about its own size, however many rows there are"
    with scenarios {
  // Each of these has a name, which is the last cell, in the tables of lines and of dangling ends.
  rows = List.filled_by(50, at => {
    point("p{at}", "hv")
      + equipment("ACLineSegment", "l{at}", ["p{at}"])
      + describe("l{at}", value("IdentifiedObject.name", "Line"))
  })

  files = [west(), position("s", "false"), rows.join("")]
  plain = stitch(files.map(file => file[..]))
  widened = stitch(files.map(file => file[..]) + [with_long_cell(each(LongCell.all))[..]])
  expect plain.stdout.size < widened.stdout.size < plain.stdout.size + 10_000
}

test "output that's lost isn't reported as clean" with scenarios {
  scenarios.run(
    main,
    autostart: false,
    files: [("f", document(define("ConnectivityNode", "a")))],
    () => {
      process = start_command(each("f", "--case f"))
      process.close_output()
      expect process.wait_for_exit(1m) == 3
    },
  )
}

test "a switch or a position inside another object is refused" with scenarios {
  inner = each(
    `<Breaker rdf:ID="unset"/>`,
    `<Breaker rdf:about="#s" xmlns:cim="http://iec.ch/TC57/CIM100#" cim:Switch.open="true"/>`,
  )
  expect stitch([west(), position("s", "false"), define("Substation", "site", inner)])
    == CommandResult { exit_code: 2, stderr: "stitch: f2:2: Breaker has a nested object\n" }
}

// ## Equipment's own voltage

// The point a is at 400 kV, and b is at 110 kV. The container "route" gives no voltage.
fn two_levels() -> Text {
  level("hv", "400")
    + point("a", "hv")
    + level("lv", "110")
    + point("b", "lv")
    + define("Line", "route")
    + equipment("EnergySource", "gen", ["a"])
    + equipment("EnergyConsumer", "load", ["b"])
}

test "two lines of different voltages can't meet at a boundary point" with scenarios {
  north = equipment("ACLineSegment", "north_tie", ["a", "x"]) + own_voltage("north_tie", "hv")
  south = equipment("ACLineSegment", "south_tie", ["x", "b"]) + own_voltage("south_tie", "lv")
  expect stitch([two_levels(), north, south, point("x", "route")], "--csv buses")
    == buses_with_problems(
      ["B1,400,I1,,a", "B2,110,I1,,b", "B3,110/400,I1,,x"],
      [
        "B3 mixes voltage levels: north_tie is at 400 kV, south_tie is at 110 kV",
        "lines connect B1 at 400 kV to B2 at 110 kV, with no transformer",
      ],
    )
}

test "a busbar can't be on a point of another voltage" with scenarios {
  bar = equipment("BusbarSection", "bar", ["b"]) + own_voltage("bar", "hv")
  expect stitch([two_levels(), bar], "--csv buses") == buses_with_problems(
    ["B1,400,I1,,a", "B2,110/400,I2,,b"],
    ["B2 mixes voltage levels: b is at 110 kV, bar is at 400 kV"],
  )
}

test "joined points take their lines' voltage, even from one that's out of service" with scenarios {
  north = level("hv", "400")
    + define("Line", "route_n")
    + point("a", "hv")
    + point("xn", "route_n")
    + equipment("EnergySource", "gen", ["a"])
    + equipment("ACLineSegment", "north_tie", ["a", "xn"])
    + own_voltage("north_tie", "hv")
  south = level("top", "400.0")
    + define("Line", "route_s")
    + point("b", "top")
    + point("xs", "route_s")
    + equipment("EnergyConsumer", "load", ["b"])
    + equipment("ACLineSegment", "south_tie", ["xs", "b"])
    + own_voltage("south_tie", "top")
    + out_of_service("south_tie")
  stdout = """
    Buses: 3
    Bus  kV   Island  Name  Points
    B1   400  I1            a
    B2   400  I2            b
    B3   400  I1            xn xs

    Lines and transformers: 2
    Id         Class          From  To  Name
    north_tie  ACLineSegment  B1    B3
    south_tie  ACLineSegment  -     -

    Dangling equipment: 3
    Id         Class           Reason                          Name
    load       EnergyConsumer  nothing else is at b
    north_tie  ACLineSegment   nothing else is at xn
    south_tie  ACLineSegment   disconnected or out of service

    Unsupplied islands: 1
    Island  Buses
    I2      B2

    Verdict: clean

    """
  expect stitch([north, south, join("border", ["xn", "xs"])]) == CommandResult { stdout }
}

test "equipment whose base voltage isn't defined has no voltage, and isn't clean" with scenarios {
  bar = equipment("BusbarSection", "bar", ["a"]) + own_voltage("bar", "gone")
  expect stitch([two_levels(), bar], "--csv buses") == buses_with_problems(
    ["B1,400,I1,,a", "B2,110,I2,,b"],
    ["bar has gone-base as its ConductingEquipment.BaseVoltage, which no file defines (f1:2)"],
  )
}

test "a transformer's voltage, and a missing end on an open switch or a line, are clean"
    with scenarios {
  transformer = equipment("PowerTransformer", "t", ["a", "b"]) + own_voltage("t", "hv")
  skipped = define(
    "PowerTransformerEnd",
    "t.low",
    reference("TransformerEnd.Terminal", "t.2")
      + reference("TransformerEnd.BaseVoltage", "lv-base"),
  ) + define("TopologicalNode", "node", reference("TopologicalNode.BaseVoltage", "hv-base"))
  spare = equipment("Disconnector", "spare", ["a"]) + position("spare", "true")
  spur = equipment("ACLineSegment", "spur", ["b"]) + own_voltage("spur", "lv")
  stdout = """
    Buses: 2
    Bus  kV   Island  Name  Points
    B1   400  I1            a
    B2   110  I1            b

    Lines and transformers: 2
    Id    Class             From  To  Name
    spur  ACLineSegment     B2    -
    t     PowerTransformer  B1    B2

    Dangling equipment: 2
    Id     Class          Reason               Name
    spare  Disconnector   an end has no point
    spur   ACLineSegment  an end has no point

    Unsupplied islands: none

    Verdict: clean

    """
  expect stitch([two_levels(), transformer, skipped, spare, spur]) == CommandResult { stdout }
}

// ## Lines between voltages

test "a chain of lines can't change the voltage, even through a bus that has none" with scenarios {
  chain = point("x", "route")
    + equipment("ACLineSegment", "l1", ["a", "x"])
    + equipment("SeriesCompensator", "l2", ["x", "b"])
  expect stitch([two_levels(), chain], "--csv buses") == buses_with_problems(
    ["B1,400,I1,,a", "B2,110,I1,,b", "B3,?,I1,,x"],
    ["lines connect B1 at 400 kV to B2 at 110 kV, with no transformer"],
  )
}

// ## Closed switches with a missing end

// The point a is at 400 kV, and has a source.
fn one_level() -> Text {
  level("hv", "400") + point("a", "hv") + equipment("EnergySource", "gen", ["a"])
}

test "a closed breaker whose terminal names no point isn't clean, though a point names it"
    with scenarios {
  far_side = point("b", "hv")
    + describe("b", reference("ConnectivityNode.Terminals", "cb.2"))
    + equipment("EnergyConsumer", "load", ["b"])
  breaker = equipment("Breaker", "cb", ["a"])
    + position("cb", "false")
    + define("Terminal", "cb.2", reference("Terminal.ConductingEquipment", "cb"))
  near_side = one_level()
  files = [near_side[..], far_side[..], breaker[..]]
  expect stitch(files, "--csv buses") == buses_with_problems(
    ["B1,400,I1,,a", "B2,400,I2,,b"],
    ["cb is a closed switch with an end that has no point (f2:2)"],
  )
  expect stitch(files).stdout.contains("cb    Breaker         an end has no point\n")
}

test "a closed switch with one terminal isn't clean" with scenarios {
  stub = equipment("Disconnector", "stub", ["a"]) + position("stub", "false")
  expect stitch([one_level(), equipment("EnergyConsumer", "load", ["a"]), stub], "--csv buses")
    == buses_with_problems(
      ["B1,400,I1,,a"],
      ["stub is a closed switch with an end that has no point (f2:2)"],
    )
}

// ## A case for a power flow

test "a case takes its values from any file, and skips those that it doesn't read" with scenarios {
  north = level("n400", "400")
    + point("n1", "n400")
    + define("ConnectivityNode", "n2")
    + point("n3", "n400")
    + equipment("SynchronousMachine", "dam", ["n1"])
    + line("tie_a", ["n1", "n2"], "r=1.6 x=16 bch=2E-4 r0=4.8 x0=48 gch=0")
    + line("tie_b", ["n2", "n3"], "r=0.8 x=8 bch=0.0001")
  south = level("s400", "400")
    + level("s110", "110")
    + point("s1", "s400")
    + point("s2", "s110")
    + point("s3", "s110")
    + transformer("step_down", [
      ("s1", "ratedU=400 r=1.6 x=64 ratedS=300 g=0 b=0"),
      ("s2", "ratedU=115 r=0 x=0"),
    ])
    + describe("step_down.w1", reference("PowerTransformerEnd.PowerTransformer", "step_down"))
    + equipment("Breaker", "coupler", ["s2", "s3"])
    + load("town", "s2", "p=1.205e2")
    + equipment("ConformLoad", "mill", ["s3"])
    + shunt("bank", "s3", "0.0005", "2")
  state = position("coupler", "false")
    + values("dam", "RotatingMachine", "p=-152 q=-20")
    + values("town", "EnergyConsumer", "p=120.50 q=30")
    + values("mill", "EnergyConsumer", "p=30.25 q=-4.5")
  stdout = """
    function mpc = stitched
    mpc.version = '2';
    mpc.baseMVA = 100;
    mpc.bus = [
    1 3 0 0 0 0 1 1 0 400 1 1.1 0.9;
    2 1 0 0 0 0 1 1 0 400 1 1.1 0.9;
    3 1 0 0 0 0 1 1 0 400 1 1.1 0.9;
    4 1 150.75 25.5 0 12.1 1 1 0 110 1 1.1 0.9;
    ];
    mpc.gen = [
    1 152 20 9999 -9999 1 100 1 9999 -9999; % dam
    ];
    mpc.branch = [
    3 4 0.00109298 0.04371901 0 0 0 0 0.95652174 0 1 -360 360; % step_down
    1 2 0.001 0.01 0.32 0 0 0 0 0 1 -360 360; % tie_a
    2 3 0.0005 0.005 0.16 0 0 0 0 0 1 -360 360; % tie_b
    ];

    """
  expect stitch([north, south, join("border", ["n3", "s1"]), state], "--case")
    == CommandResult { stdout, stderr: clean }
}

test "three attached windings get a star bus, and two don't" with scenarios {
  grid = level("hv", "400")
    + level("mv", "110")
    + level("lv", "20")
    + point("a", "hv")
    + point("b", "mv")
    + point("c", "lv")
    + point("d", "mv")
    + point("e", "mv")
    + injection("grid", "a", "0")
    + load("town", "b", "p=90 q=20")
    + load("works", "c", "p=10 q=2")
    + load("port", "e", "p=40 q=10")
    + transformer("t1", [
      ("a", "ratedU=420 r=0.882 x=88.2"),
      ("b", "ratedU=110 r=0.121 x=-0.605"),
      ("c", "ratedU=21 r=0.00882 x=0.441"),
    ])
    + equipment("PowerTransformer", "t2", ["a", "d", "c"])
    + winding("t2.w1", "t2.1", "ratedU=400 r=0.8 x=80")
    + winding("t2.w2", "t2.2", "ratedU=121 r=0.14641 x=1.4641")
    + unplug("t2.3")
    + equipment("SeriesCompensator", "reactor", ["d", "e"])
    + values("reactor", "SeriesCompensator", "r=0 x=6.05")
    + equipment("Breaker", "bypass", ["d", "e"])
    + position("bypass", "false")
  stdout = """
    function mpc = stitched
    mpc.version = '2';
    mpc.baseMVA = 100;
    mpc.bus = [
    1 3 0 0 0 0 1 1 0 400 1 1.1 0.9;
    2 1 90 20 0 0 1 1 0 110 1 1.1 0.9;
    3 1 10 2 0 0 1 1 0 20 1 1.1 0.9;
    4 1 40 10 0 0 1 1 0 110 1 1.1 0.9;
    5 1 0 0 0 0 1 1 0 420 1 1.1 0.9; % t1
    ];
    mpc.gen = [
    1 0 0 9999 -9999 1 100 1 9999 -9999; % grid
    ];
    mpc.branch = [
    4 4 0 0.05 0 0 0 0 0 0 1 -360 360; % reactor
    1 5 0.0005 0.05 0 0 0 0 1.05 0 1 -360 360; % t1
    2 5 0.001 -0.005 0 0 0 0 1 0 1 -360 360; % t1
    3 5 0.002 0.1 0 0 0 0 1.05 0 1 -360 360; % t1
    1 4 0.001815 0.0726 0 0 0 0 0.90909091 0 1 -360 360; % t2
    ];

    """
  expect stitch([grid], "--case") == CommandResult { stdout, stderr: clean }
}

test "each supplied island has a reference bus, and what isn't attached is listed" with scenarios {
  grid = level("mv", "110")
    + "a b c d e f g".words().map(id => point(id, "mv")).join("")
    + define("ConnectivityNode", "spare")
    + "ab cd de fg".words().map(id => line(id, [id[..1], id[1..]])).join("")
    + machine("big", "a", "-80", "-10")
    + injection("import", "b", "25")
    + load("city", "b", "p=55 q=12")
    + machine("gas", "c", "-10", "0")
    + equipment("EnergySource", "solar", ["d"])
    + values("solar", "EnergySource", "activePower=-30 reactivePower=0")
    + machine("wind", "e", "-30", "-2")
    + mode("wind", "generator")
    + machine("pump", "c", "65", "15")
    + mode("pump", "motor")
    + machine("spinner", "e", "0.5", "-8")
    + mode("spinner", "condenser")
    + equipment("Breaker", "split", ["b", "c"])
    + position("split", "true")
    + equipment("NonConformLoad", "quarry", ["g"])
    + values("quarry", "EnergyConsumer", "p=7 q=1")
    + equipment("ACLineSegment", "ef", ["e", "f"])
    + unplug("ef.2")
    + equipment("SynchronousMachine", "diesel", ["f"])
    + out_of_service("diesel")
    + load("closed_mine", "a", "p=12 q=3")
    + out_of_service("closed_mine")
  stdout = """
    function mpc = stitched
    mpc.version = '2';
    mpc.baseMVA = 100;
    mpc.bus = [
    1 2 0 0 0 0 1 1 0 110 1 1.1 0.9;
    2 3 55 12 0 0 1 1 0 110 1 1.1 0.9;
    3 2 65 15 0 0 2 1 0 110 1 1.1 0.9;
    4 3 0 0 0 0 2 1 0 110 1 1.1 0.9;
    5 2 0.5 -8 0 0 2 1 0 110 1 1.1 0.9;
    6 4 0 0 0 0 3 1 0 110 1 1.1 0.9;
    7 4 7 1 0 0 3 1 0 110 1 1.1 0.9;
    8 4 0 0 0 0 4 1 0 0 1 1.1 0.9;
    ];
    mpc.gen = [
    1 80 10 9999 -9999 1 100 1 9999 -9999; % big
    3 10 0 9999 -9999 1 100 1 9999 -9999; % gas
    2 -25 0 9999 -9999 1 100 1 9999 -9999; % import
    4 30 0 9999 -9999 1 100 1 9999 -9999; % solar
    5 30 2 9999 -9999 1 100 1 9999 -9999; % wind
    ];
    mpc.branch = [
    1 2 0.01 0.1 0 0 0 0 0 0 1 -360 360; % ab
    3 4 0.01 0.1 0 0 0 0 0 0 1 -360 360; % cd
    4 5 0.01 0.1 0 0 0 0 0 0 1 -360 360; % de
    6 7 0.01 0.1 0 0 0 0 0 0 1 -360 360; % fg
    ];
    % left out: closed_mine
    % left out: diesel
    % left out: ef

    """
  expect stitch([grid], "--case") == CommandResult { stdout, stderr: clean }
}

test "no case is printed unless the verdict is clean" with scenarios {
  (body, problem): (Text, Str) = each(
    (line("feeder", ["a", "b"], "r=1.21 X=12.1 bch=0"), "feeder has no ACLineSegment.x (f1:2)"),
    (
      values("town", "EnergyConsumer", "p=55"),
      "town has values of EnergyConsumer.p that disagree (f0:10)",
    ),
    (
      equipment("Breaker", "bypass", ["a", "b"]),
      "switch bypass has no known position, so it isn't taken as closed",
    ),
    (
      line("feeder", ["a", "b"], "r=0 x=0.0000001 bch=0"),
      "feeder has a row from B1 whose r and x both print as 0",
    ),
    (
      define("ConnectivityNode", "x") + shunt("bank", "x", "1", "1"),
      "bank is on B3, which has no voltage",
    ),
    (
      transformer("t", [("a", "ratedU=1e-9 r=0 x=1"), ("b", "ratedU=110 r=0 x=1")]),
      "t has a row from B1 whose ratio prints as 0",
    ),
  )
  expect stitch([town(), body, injection("grid", "a", "0")], "--case") == no_case(problem)
}

test "the tables don't read a case's values" with scenarios {
  stdout = """
    Buses: 2
    Bus  kV   Island  Name  Points
    B1   110  I1            a
    B2   110  I1            b

    Lines and transformers: 1
    Id   Class          From  To  Name
    tie  ACLineSegment  B1    B2

    Dangling equipment: none

    Unsupplied islands: none

    Verdict: clean

    """
  expect stitch([town(), injection("grid", "a", "0"), values("town", "EnergyConsumer", "p=55")])
    == CommandResult { stdout }
}

test "a case and a CSV table can't both be asked for" with scenarios {
  expect stitch([town()], each("--case --csv buses", "--csv lines --case")) == CommandResult {
    exit_code: 2,
    stderr: "stitch: --case and --csv can't be used together (see --help)\n",
  }
}

test "an id can't end a case's comment" with scenarios {
  stdout = stitch([town(), equipment("ConformLoad", "x&#x85;&#x2028;quit", [])], "--case").stdout
  expect stdout.ends_with("; % tie\n];\n% left out: x\u{FFFD}\u{FFFD}quit\n")
}

// ## A switching step

// Two busbars, and a feeder whose bay can be on either.
fn substation() -> Text {
  level("hv", "110")
    + "east west bay town".words().map(id => point(id, "hv")).join("")
    + describe("east", value("IdentifiedObject.name", "East bar"))
    + describe("west", value("IdentifiedObject.name", "West bar"))
    + describe("town", value("IdentifiedObject.name", "Town"))
    + equipment("ExternalNetworkInjection", "infeed", ["east"])
    + values("infeed", "ExternalNetworkInjection", "p=-30 q=-5")
    + machine("hydro", "west", "-20", "-4")
    + equipment("Breaker", "coupler", ["east", "west"])
    + equipment("Disconnector", "bay.east", ["east", "bay"])
    + equipment("Disconnector", "bay.west", ["west", "bay"])
    + line("feeder", ["bay", "town"])
    + load("homes", "town", "p=50 q=9")
    + position("bay.east", "false")
    + position("bay.west", "true")
}

// The coupler is closed.
fn try_step(options: Str, more: Str = "") -> CommandResult {
  stitch([substation(), position("coupler", "false"), more], options)
}

test "opening a switch cuts off what's behind it, and the report says so" with scenarios {
  stdout = """
    Buses: 3
    Bus  kV   Island  Name      Points
    B1   110  I1                bay
    B2   110  I2      East bar  east west
    B3   110  I1      Town      town

    Lines and transformers: 1
    Id      Class          From  To  Name
    feeder  ACLineSegment  B1    B3

    Dangling equipment: none

    Unsupplied islands: 1
    Island  Buses
    I1      B1 B3

    Set open: bay.east
    Verdict: clean

    """
  expect try_step("--open bay.east") == CommandResult { stdout }
}

const moves_to_west: List<Str> = [
  "--open coupler --close bay.west --open bay.east",
  "--open bay.east --open coupler --close bay.west",
  "--close bay.west --open=coupler --open bay.east --close bay.west",
]

const moved_to_west =
  "Set open: bay.east\nSet closed: bay.west\nSet open: coupler\nVerdict: clean\n"

test "a feeder moves to the other busbar, in any order of options" with scenarios {
  expect try_step("--csv buses {each(moves_to_west)}") == CommandResult {
    stdout: """
      Bus,kV,Island,Name,Points
      B1,110,I1,West bar,bay west
      B2,110,I2,East bar,east
      B3,110,I1,Town,town

      """,
    stderr: moved_to_west,
  }
}

test "a trial's case ends with its switches, after what's left out" with scenarios {
  mill = equipment("EnergyConsumer", "mill", ["town"]) + out_of_service("mill")
  stdout = """
    function mpc = stitched
    mpc.version = '2';
    mpc.baseMVA = 100;
    mpc.bus = [
    1 3 0 0 0 0 1 1 0 110 1 1.1 0.9;
    2 3 0 0 0 0 2 1 0 110 1 1.1 0.9;
    3 1 50 9 0 0 1 1 0 110 1 1.1 0.9;
    ];
    mpc.gen = [
    1 20 4 9999 -9999 1 100 1 9999 -9999; % hydro
    2 30 5 9999 -9999 1 100 1 9999 -9999; % infeed
    ];
    mpc.branch = [
    1 3 0.01 0.1 0 0 0 0 0 0 1 -360 360; % feeder
    ];
    % left out: mill
    % set open: bay.east
    % set closed: bay.west
    % set open: coupler

    """
  expect try_step("--case {each(moves_to_west)}", mill)
    == CommandResult { stdout, stderr: moved_to_west }
}

test "a switch may be named twice, for the position it has, or when it has none" with scenarios {
  stdout = """
    Buses: 2
    Bus  kV   Island  Name      Points
    B1   110  I1      East bar  bay east west
    B2   110  I1      Town      town

    Lines and transformers: 1
    Id      Class          From  To  Name
    feeder  ACLineSegment  B1    B2

    Dangling equipment: none

    Unsupplied islands: none

    Set open: bay.west
    Set closed: coupler
    Verdict: clean

    """
  expect stitch([substation()], "--close coupler --open bay.west --close coupler")
    == CommandResult { stdout }
}

test "closing a switch that's out of service connects nothing" with scenarios {
  stdout = """
    Buses: 3
    Bus  kV   Island  Name      Points
    B1   110  I1      East bar  bay east
    B2   110  I1      Town      town
    B3   110  I2      West bar  west

    Lines and transformers: 1
    Id      Class          From  To  Name
    feeder  ACLineSegment  B1    B2

    Dangling equipment: 1
    Id       Class    Reason                          Name
    coupler  Breaker  disconnected or out of service

    Unsupplied islands: none

    Set closed: coupler
    Verdict: clean

    """
  state = position("coupler", "true") + out_of_service("coupler")
  expect stitch([substation(), state], "--close coupler") == CommandResult { stdout }
}

test "a step that can't be tried is refused, with no output" with scenarios {
  (options, reason) = each(
    ("--open copler", "copler, which no file defines"),
    ("--close '#coupler'", "#coupler, which no file defines"),
    ("--open feeder", "feeder, since ACLineSegment isn't a supported switch class"),
    ("--open coupler --close coupler", "coupler, which is given to both --open and --close"),
  )
  expect try_step("{each("", "--csv lines", "--case")} {options}")
    == CommandResult { exit_code: 2, stderr: "stitch: can't set {reason}\n" }
}

test "a trial that isn't clean still lists its switches, and has no case" with scenarios {
  (more, problem): (Text, Str) = each(
    (
      position("s", "true") + equipment("Fuse", "s", ["bay"]),
      "s is a closed switch with an end that has no point (f2:3)",
    ),
    (
      position("s", "true") + equipment("Fuse", "s", ["bay", "east"]) + position("s", "false"),
      "s has values of Switch.open that disagree (f2:3)",
    ),
    (
      position("s", "true")
        + equipment("Fuse", "s", ["bay", "x"])
        + level("lv", "20")
        + point("x", "lv"),
      "B1 mixes voltage levels: bay is at 110 kV, x is at 20 kV",
    ),
  )
  verdict = "Set closed: s\n{not_clean([problem])}"
  tables = try_step("--close s", more)
  expect tables.exit_code == 1 and tables.stdout.ends_with("\n\n{verdict}")
  expect try_step("--case --close s", more) == CommandResult { exit_code: 1, stderr: verdict }
}

test "a named switch's id may start with a dash, and can't end its line" with scenarios {
  odd = define("Fuse", "-x&#x85;&#x2028;quit")
  option = "--open '-x\u{85}\u{2028}quit'"
  expect try_step(option, odd).stdout.ends_with("\nSet open: -x\u{FFFD}\u{FFFD}quit\n{clean}")
  expect try_step("--case {option}", odd).stdout.ends_with("\n% set open: -x\u{FFFD}\u{FFFD}quit\n")
}

// ## A machine's unit

test "a machine is left out of a case while its unit is out of service" with scenarios {
  machines = machine("hydro", "a", "-152", "0")
    + in_unit("hydro", "dam")
    + in_service("hydro")
    + machine("gas", "b", "-40", "0")
    + in_unit("gas", "plant")
    + define("HydroGeneratingUnit", "dam")
    + define("ThermalGeneratingUnit", "plant")
    + define("WindGeneratingUnit", "spare", value("Equipment.inService", "false"))
  outage = `<HydroGeneratingUnit rdf:about="#dam">`
    + value("Equipment.inService", "false")
    + "</HydroGeneratingUnit>"
    + in_service("plant")
  stdout = """
    function mpc = stitched
    mpc.version = '2';
    mpc.baseMVA = 100;
    mpc.bus = [
    1 1 0 0 0 0 1 1 0 110 1 1.1 0.9;
    2 3 40 10 0 0 1 1 0 110 1 1.1 0.9;
    ];
    mpc.gen = [
    2 40 0 9999 -9999 1 100 1 9999 -9999; % gas
    ];
    mpc.branch = [
    1 2 0.01 0.1 0 0 0 0 0 0 1 -360 360; % tie
    ];
    % left out: hydro

    """
  expect stitch([town(), machines, outage], "--case") == CommandResult { stdout, stderr: clean }
}

test "machines that share a unit go out of service with it, and that's clean" with scenarios {
  machines = equipment("SynchronousMachine", "g1", ["a"])
    + in_unit("g1", "dam")
    + equipment("SynchronousMachine", "g2", ["a"])
    + in_unit("g2", "dam")
    + define("HydroGeneratingUnit", "dam", value("Equipment.inService", "0"))
  stdout = """
    Buses: 2
    Bus  kV   Island  Name  Points
    B1   110  I1            a
    B2   110  I1            b

    Lines and transformers: 1
    Id   Class          From  To  Name
    tie  ACLineSegment  B1    B2

    Dangling equipment: 3
    Id   Class               Reason                          Name
    g1   SynchronousMachine  disconnected or out of service
    g2   SynchronousMachine  disconnected or out of service
    tie  ACLineSegment       nothing else is at a

    Unsupplied islands: 1
    Island  Buses
    I1      B1 B2

    Verdict: clean

    """
  expect stitch([town(), machines]) == CommandResult { stdout }
}

test "a machine whose unit isn't defined gets no case" with scenarios {
  hydro = machine("hydro", "a", "-40", "0") + in_unit("hydro", "nowhere")
  expect stitch([town(), hydro], "--case") == no_case(
    "hydro has nowhere as its RotatingMachine.GeneratingUnit, which no file defines (f1:2)"
  )
}

// ## Slips in a property's name

test "an outage whose name has a letter outside ASCII isn't lost" with scenarios {
  (id, slip, tag, line) = each(
    ("coupler", "Equipment.inServíce", "Equipment.inService", 6),
    ("coupler.1", "ACDCTerminal.\u{441}onnected", "ACDCTerminal.connected", 7),
  )
  grid = level("hv", "110")
    + point("a", "hv")
    + point("b", "hv")
    + equipment("Breaker", "coupler", ["a", "b"])
    + position("coupler", "false")
  expect stitch([grid, describe(id, value(slip, "false"))], "--csv buses") == buses_with_problems(
    ["B1,110,I1,,a", "B2,110,I2,,b"],
    ["{id} has {slip}, which may be a misspelling of {tag} (f0:{line})"],
  )
}

test "a property whose prefix has lost its colon isn't skipped" with scenarios {
  spur = equipment("ACLineSegment", "spur", ["a"])
    + define("Terminal", "spur.2", reference("Terminal.ConductingEquipment", "spur"))
  more = describe("tie", value("cim.Equipment.inService", "false"))
    + describe("spur.2", `<cimTerminal.ConnectivityNode xmlns="" rdf:resource="#b"/>`)
  slip = "which may be a misspelling of"
  expect stitch([town(), spur, more], "--csv lines") == CommandResult {
    exit_code: 1,
    stdout: "Id,Class,From,To,Name\nspur,ACLineSegment,B1,-,\ntie,ACLineSegment,-,-,\n",
    stderr: not_clean([
      "spur.2 has cimTerminal.ConnectivityNode, {slip} Terminal.ConnectivityNode (f1:4)",
      "tie has cim.Equipment.inService, {slip} Equipment.inService (f0:6)",
    ]),
  }
}

// ## Values that a class can or can't have

test "a machine's mode on another source is reported, and the source still supplies"
    with scenarios {
  infeed = injection("infeed", "a", "-40")
  as_motor = `<SynchronousMachine rdf:about="#infeed">`
    + reference("SynchronousMachine.operatingMode", "SynchronousMachineOperatingMode.motor")
    + "</SynchronousMachine>"
  problem =
    "infeed has SynchronousMachine.operatingMode, but is of class ExternalNetworkInjection (f1:2)"
  expect stitch([town(), infeed, as_motor], "--case") == no_case(problem)

  tables = stitch([town(), infeed, as_motor])
  expect tables.exit_code == 1
    and tables.stdout.ends_with("Unsupplied islands: none\n\n{not_clean([problem])}")
}

test "a shunt with fewer than 0 sections gets no case, even if it's left out" with scenarios {
  bank = shunt("bank", "b", "1e-3", "-2") + each("", out_of_service("bank"))
  hydro = machine("hydro", "a", "-40", "0")
  expect stitch([town(), bank, hydro], "--case")
    == no_case(`bank has an invalid ShuntCompensator.sections, "-2" (f1:2)`)
  expect stitch([town(), bank, hydro]).exit_code == 0
}

fn terminal_values(is_connected: Str, number: Str) -> Text {
  value("ACDCTerminal.connected", is_connected) + value("ACDCTerminal.sequenceNumber", number)
}

test "DC terminals are skipped, and a reactor or an idle shunt is valid" with scenarios {
  grid = machine("hydro", "a", "-40", "0")
    + shunt("reactor", "b", "-1e-3", "1.5")
    + shunt("bank", "b", "1e-3", "-0")
  dc = define("DCLineSegment", "cable")
    + define("DCTerminal", "cable.1", terminal_values("true", "1"))
    + define("ACDCConverterDCTerminal", "pole.1", terminal_values("false", "2"))
  stdout = """
    function mpc = stitched
    mpc.version = '2';
    mpc.baseMVA = 100;
    mpc.bus = [
    1 3 0 0 0 0 1 1 0 110 1 1.1 0.9;
    2 1 40 10 0 -18.15 1 1 0 110 1 1.1 0.9;
    ];
    mpc.gen = [
    1 40 0 9999 -9999 1 100 1 9999 -9999; % hydro
    ];
    mpc.branch = [
    1 2 0.01 0.1 0 0 0 0 0 0 1 -360 360; % tie
    ];

    """
  expect stitch([town(), grid, dc], "--case") == CommandResult { stdout, stderr: clean }
}
