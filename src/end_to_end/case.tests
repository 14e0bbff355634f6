// The case that `--case` prints, and when there's none.
import server/scenarios { CommandResult }
import ../cim_samples {
  define, describe, equipment, join, level, mode, out_of_service, point, position, reference,
  sequence_number, unplug, values, winding,
}
import ../flow_samples { injection, line, load, machine, shunt, transformer }
import ../main { clean, no_case, stitch }
import ./networks { town }

test "a case takes its values from any file, and skips those that it doesn't read" with scenarios {
  north = level("n400", "400")
    + point("n1", "n400")
    + define("ConnectivityNode", "n2")
    + point("n3", "n400")
    + equipment("SynchronousMachine", "dam", ["n1"])
    + line("tie_a", ["n1", "n2"], "r=1.6 x=16 bch=2E-4 r0=4.8 x0=48 gch=0")
    + line("tie_b", ["n2", "n3"], "r=0.8 x=8 bch=0.0001")
  south = level("s400", "400")
    + level("s110", "110")
    + point("s1", "s400")
    + point("s2", "s110")
    + point("s3", "s110")
    + transformer("step_down", [
      ("s1", "ratedU=400 r=1.6 x=64 ratedS=300 g=0 b=0"),
      ("s2", "ratedU=115 r=0 x=0"),
    ])
    + describe("step_down.w1", reference("PowerTransformerEnd.PowerTransformer", "step_down"))
    + equipment("Breaker", "coupler", ["s2", "s3"])
    + load("town", "s2", "p=1.205e2")
    + equipment("ConformLoad", "mill", ["s3"])
    + shunt("bank", "s3", "0.0005", "2")
  state = position("coupler", "false")
    + values("dam", "RotatingMachine", "p=-152 q=-20")
    + values("town", "EnergyConsumer", "p=120.50 q=30")
    + values("mill", "EnergyConsumer", "p=30.25 q=-4.5")
  stdout = """
    function mpc = stitched
    mpc.version = '2';
    mpc.baseMVA = 100;
    mpc.bus = [
    1 3 0 0 0 0 1 1 0 400 1 1.1 0.9;
    2 1 0 0 0 0 1 1 0 400 1 1.1 0.9;
    3 1 0 0 0 0 1 1 0 400 1 1.1 0.9;
    4 1 150.75 25.5 0 12.1 1 1 0 110 1 1.1 0.9;
    ];
    mpc.gen = [
    1 152 20 9999 -9999 1 100 1 9999 -9999; % dam
    ];
    mpc.branch = [
    3 4 0.00109298 0.04371901 0 0 0 0 0.95652174 0 1 -360 360; % step_down
    1 2 0.001 0.01 0.32 0 0 0 0 0 1 -360 360; % tie_a
    2 3 0.0005 0.005 0.16 0 0 0 0 0 1 -360 360; % tie_b
    ];

    """
  expect stitch([north, south, join("border", ["n3", "s1"]), state], "--case")
    == CommandResult { stdout, stderr: clean }
}

test "three attached windings get a star bus, and two don't" with scenarios {
  grid = level("hv", "400")
    + level("mv", "110")
    + level("lv", "20")
    + point("a", "hv")
    + point("b", "mv")
    + point("c", "lv")
    + point("d", "mv")
    + point("e", "mv")
    + injection("grid", "a", "0")
    + load("town", "b", "p=90 q=20")
    + load("works", "c", "p=10 q=2")
    + load("port", "e", "p=40 q=10")
    + transformer("t1", [
      ("a", "ratedU=420 r=0.882 x=88.2"),
      ("b", "ratedU=110 r=0.121 x=-0.605"),
      ("c", "ratedU=21 r=0.00882 x=0.441"),
    ])
    + equipment("PowerTransformer", "t2", ["a", "d", "c"])
    + winding("t2.w1", "t2.1", "ratedU=400 r=0.8 x=80")
    + winding("t2.w2", "t2.2", "ratedU=121 r=0.14641 x=1.4641")
    + unplug("t2.3")
    + equipment("SeriesCompensator", "reactor", ["d", "e"])
    + values("reactor", "SeriesCompensator", "r=0 x=6.05")
    + equipment("Breaker", "bypass", ["d", "e"])
    + position("bypass", "false")
  stdout = """
    function mpc = stitched
    mpc.version = '2';
    mpc.baseMVA = 100;
    mpc.bus = [
    1 3 0 0 0 0 1 1 0 400 1 1.1 0.9;
    2 1 90 20 0 0 1 1 0 110 1 1.1 0.9;
    3 1 10 2 0 0 1 1 0 20 1 1.1 0.9;
    4 1 40 10 0 0 1 1 0 110 1 1.1 0.9;
    5 1 0 0 0 0 1 1 0 420 1 1.1 0.9; % t1
    ];
    mpc.gen = [
    1 0 0 9999 -9999 1 100 1 9999 -9999; % grid
    ];
    mpc.branch = [
    4 4 0 0.05 0 0 0 0 0 0 1 -360 360; % reactor
    1 5 0.0005 0.05 0 0 0 0 1.05 0 1 -360 360; % t1
    2 5 0.001 -0.005 0 0 0 0 1 0 1 -360 360; % t1
    3 5 0.002 0.1 0 0 0 0 1.05 0 1 -360 360; % t1
    1 4 0.001815 0.0726 0 0 0 0 0.90909091 0 1 -360 360; % t2
    ];

    """
  expect stitch([grid], "--case") == CommandResult { stdout, stderr: clean }
}

test "each supplied island has a reference bus, and what isn't attached is listed" with scenarios {
  grid = level("mv", "110")
    + "a b c d e f g".words().map(id => point(id, "mv")).join("")
    + define("ConnectivityNode", "spare")
    + "ab cd de fg".words().map(id => line(id, [id[..1], id[1..]])).join("")
    + machine("big", "a", "-80", "-10")
    + injection("import", "b", "25")
    + load("city", "b", "p=55 q=12")
    + machine("gas", "c", "-10", "0")
    + equipment("EnergySource", "solar", ["d"])
    + values("solar", "EnergySource", "activePower=-30 reactivePower=0")
    + machine("wind", "e", "-30", "-2")
    + mode("wind", "generator")
    + machine("pump", "c", "65", "15")
    + mode("pump", "motor")
    + machine("spinner", "e", "0.5", "-8")
    + mode("spinner", "condenser")
    + equipment("Breaker", "split", ["b", "c"])
    + position("split", "true")
    + equipment("NonConformLoad", "quarry", ["g"])
    + values("quarry", "EnergyConsumer", "p=7 q=1")
    + equipment("ACLineSegment", "ef", ["e", "f"])
    + unplug("ef.2")
    + equipment("SynchronousMachine", "diesel", ["f"])
    + out_of_service("diesel")
    + load("closed_mine", "a", "p=12 q=3")
    + out_of_service("closed_mine")
  stdout = """
    function mpc = stitched
    mpc.version = '2';
    mpc.baseMVA = 100;
    mpc.bus = [
    1 2 0 0 0 0 1 1 0 110 1 1.1 0.9;
    2 3 55 12 0 0 1 1 0 110 1 1.1 0.9;
    3 2 65 15 0 0 2 1 0 110 1 1.1 0.9;
    4 3 0 0 0 0 2 1 0 110 1 1.1 0.9;
    5 2 0.5 -8 0 0 2 1 0 110 1 1.1 0.9;
    6 4 0 0 0 0 3 1 0 110 1 1.1 0.9;
    7 4 7 1 0 0 3 1 0 110 1 1.1 0.9;
    8 4 0 0 0 0 4 1 0 0 1 1.1 0.9;
    ];
    mpc.gen = [
    1 80 10 9999 -9999 1 100 1 9999 -9999; % big
    3 10 0 9999 -9999 1 100 1 9999 -9999; % gas
    2 -25 0 9999 -9999 1 100 1 9999 -9999; % import
    4 30 0 9999 -9999 1 100 1 9999 -9999; % solar
    5 30 2 9999 -9999 1 100 1 9999 -9999; % wind
    ];
    mpc.branch = [
    1 2 0.01 0.1 0 0 0 0 0 0 1 -360 360; % ab
    3 4 0.01 0.1 0 0 0 0 0 0 1 -360 360; % cd
    4 5 0.01 0.1 0 0 0 0 0 0 1 -360 360; % de
    6 7 0.01 0.1 0 0 0 0 0 0 1 -360 360; % fg
    ];
    % left out: closed_mine
    % left out: diesel
    % left out: ef

    """
  expect stitch([grid], "--case") == CommandResult { stdout, stderr: clean }
}

// A source at a, which feeds a load at b through the transformer t.
fn step_down() -> Text {
  level("hv", "110")
    + level("lv", "20")
    + point("a", "hv")
    + point("b", "lv")
    + equipment("ExternalNetworkInjection", "infeed", ["a"])
    + values("infeed", "ExternalNetworkInjection", "p=-8 q=-2")
    + load("town", "b", "p=8 q=2")
    + transformer("t", [("a", "ratedU=110 r=1.21 x=12.1"), ("b", "ratedU=21 r=0 x=0")])
}

test "a row follows its ends' numbers, and what has a missing end is left out" with scenarios {
  unfinished = equipment("PowerTransformer", "spare", ["a"])
    + define("PowerTransformerEnd", "spare.low")
    + define("EnergyConsumer", "mill")
    + define("Terminal", "mill.1", reference("Terminal.ConductingEquipment", "mill"))
  stdout = """
    function mpc = stitched
    mpc.version = '2';
    mpc.baseMVA = 100;
    mpc.bus = [
    1 3 0 0 0 0 1 1 0 110 1 1.1 0.9;
    2 1 8 2 0 0 1 1 0 20 1 1.1 0.9;
    ];
    mpc.gen = [
    1 8 2 9999 -9999 1 100 1 9999 -9999; % infeed
    ];
    mpc.branch = [
    2 1 0.01 0.1 0 0 0 0 1.05 0 1 -360 360; % t
    ];
    % left out: mill
    % left out: spare

    """
  expect stitch([step_down(), sequence_number("t.1", 2), unfinished], "--case")
    == CommandResult { stdout, stderr: clean }
}

test "a winding on a load's terminal gets no case" with scenarios {
  expect stitch([step_down(), winding("t.extra", "town.1", "ratedU=20 r=0 x=1")], "--case")
    == no_case(
      "t.extra has town.1 as its TransformerEnd.Terminal, which isn't a transformer's terminal (f1:2)"
    )
}

test "no case is printed unless the verdict is clean" with scenarios {
  (body, problem): (Text, Str) = each(
    (line("feeder", ["a", "b"], "r=1.21 X=12.1 bch=0"), "feeder has no ACLineSegment.x (f1:2)"),
    (
      values("town", "EnergyConsumer", "p=55"),
      "town has values of EnergyConsumer.p that disagree (f0:10)",
    ),
    (
      equipment("Breaker", "bypass", ["a", "b"]),
      "switch bypass has no known position, so it isn't taken as closed",
    ),
    (
      line("feeder", ["a", "b"], "r=0 x=0.0000001 bch=0"),
      "feeder has a row from B1 whose r and x both print as 0",
    ),
    (
      define("ConnectivityNode", "x") + shunt("bank", "x", "1", "1"),
      "bank is on B3, which has no voltage",
    ),
    (
      transformer("t", [("a", "ratedU=1e-9 r=0 x=1"), ("b", "ratedU=110 r=0 x=1")]),
      "t has a row from B1 whose ratio prints as 0",
    ),
  )
  expect stitch([town(), body, injection("grid", "a", "0")], "--case") == no_case(problem)
}

test "a shunt with fewer than 0 sections gets no case, even if it's left out" with scenarios {
  bank = shunt("bank", "b", "1e-3", "-2") + each("", out_of_service("bank"))
  hydro = machine("hydro", "a", "-40", "0")
  expect stitch([town(), bank, hydro], "--case")
    == no_case(`bank has an invalid ShuntCompensator.sections, "-2" (f1:2)`)
  expect stitch([town(), bank, hydro]).exit_code == 0
}

test "the tables don't read a case's values" with scenarios {
  stdout = """
    Buses: 2
    Bus  kV   Island  Name  Points
    B1   110  I1            a
    B2   110  I1            b

    Lines and transformers: 1
    Id   Class          From  To  Name
    tie  ACLineSegment  B1    B2

    Dangling equipment: none

    Unsupplied islands: none

    Verdict: clean

    """
  expect stitch([town(), injection("grid", "a", "0"), values("town", "EnergyConsumer", "p=55")])
    == CommandResult { stdout }
}

test "an id can't end a case's comment" with scenarios {
  stdout = stitch([town(), equipment("ConformLoad", "x&#x85;&#x2028;quit", [])], "--case").stdout
  expect stdout.ends_with("; % tie\n];\n% left out: x\u{FFFD}\u{FFFD}quit\n")
}
