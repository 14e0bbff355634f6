// A switching step, by `--open` and `--close`.
import server/scenarios { CommandResult }
import ../cim_samples {
  define, describe, equipment, level, out_of_service, point, position, value, values,
}
import ../flow_samples { line, load, machine }
import ../main { clean, not_clean, stitch }

// Two busbars, and a feeder whose bay can be on either.
fn substation() -> Text {
  level("hv", "110")
    + "east west bay town".words().map(id => point(id, "hv")).join("")
    + describe("east", value("IdentifiedObject.name", "East bar"))
    + describe("west", value("IdentifiedObject.name", "West bar"))
    + describe("town", value("IdentifiedObject.name", "Town"))
    + equipment("ExternalNetworkInjection", "infeed", ["east"])
    + values("infeed", "ExternalNetworkInjection", "p=-30 q=-5")
    + machine("hydro", "west", "-20", "-4")
    + equipment("Breaker", "coupler", ["east", "west"])
    + equipment("Disconnector", "bay.east", ["east", "bay"])
    + equipment("Disconnector", "bay.west", ["west", "bay"])
    + line("feeder", ["bay", "town"])
    + load("homes", "town", "p=50 q=9")
    + position("bay.east", "false")
    + position("bay.west", "true")
}

// The coupler is closed.
fn try_step(options: Str, more: Str = "") -> CommandResult {
  stitch([substation(), position("coupler", "false"), more], options)
}

test "opening a switch cuts off what's behind it, and the report says so" with scenarios {
  stdout = """
    Buses: 3
    Bus  kV   Island  Name      Points
    B1   110  I1                bay
    B2   110  I2      East bar  east west
    B3   110  I1      Town      town

    Lines and transformers: 1
    Id      Class          From  To  Name
    feeder  ACLineSegment  B1    B3

    Dangling equipment: none

    Unsupplied islands: 1
    Island  Buses
    I1      B1 B3

    Set open: bay.east
    Verdict: clean

    """
  expect try_step("--open bay.east") == CommandResult { stdout }
}

const moves_to_west: List<Str> = [
  "--open coupler --close bay.west --open bay.east",
  "--open bay.east --open coupler --close bay.west",
  "--close bay.west --open=coupler --open bay.east --close bay.west",
]

const moved_to_west =
  "Set open: bay.east\nSet closed: bay.west\nSet open: coupler\nVerdict: clean\n"

test "a feeder moves to the other busbar, in any order of options" with scenarios {
  expect try_step("--csv buses {each(moves_to_west)}") == CommandResult {
    stdout: """
      Bus,kV,Island,Name,Points
      B1,110,I1,West bar,bay west
      B2,110,I2,East bar,east
      B3,110,I1,Town,town

      """,
    stderr: moved_to_west,
  }
}

test "a trial's case ends with its switches, after what's left out" with scenarios {
  mill = equipment("EnergyConsumer", "mill", ["town"]) + out_of_service("mill")
  stdout = """
    function mpc = stitched
    mpc.version = '2';
    mpc.baseMVA = 100;
    mpc.bus = [
    1 3 0 0 0 0 1 1 0 110 1 1.1 0.9;
    2 3 0 0 0 0 2 1 0 110 1 1.1 0.9;
    3 1 50 9 0 0 1 1 0 110 1 1.1 0.9;
    ];
    mpc.gen = [
    1 20 4 9999 -9999 1 100 1 9999 -9999; % hydro
    2 30 5 9999 -9999 1 100 1 9999 -9999; % infeed
    ];
    mpc.branch = [
    1 3 0.01 0.1 0 0 0 0 0 0 1 -360 360; % feeder
    ];
    % left out: mill
    % set open: bay.east
    % set closed: bay.west
    % set open: coupler

    """
  expect try_step("--case {each(moves_to_west)}", mill)
    == CommandResult { stdout, stderr: moved_to_west }
}

test "a switch may be named twice, for the position it has, or when it has none" with scenarios {
  stdout = """
    Buses: 2
    Bus  kV   Island  Name      Points
    B1   110  I1      East bar  bay east west
    B2   110  I1      Town      town

    Lines and transformers: 1
    Id      Class          From  To  Name
    feeder  ACLineSegment  B1    B2

    Dangling equipment: none

    Unsupplied islands: none

    Set open: bay.west
    Set closed: coupler
    Verdict: clean

    """
  expect stitch([substation()], "--close coupler --open bay.west --close coupler")
    == CommandResult { stdout }
}

test "closing a switch that's out of service connects nothing" with scenarios {
  stdout = """
    Buses: 3
    Bus  kV   Island  Name      Points
    B1   110  I1      East bar  bay east
    B2   110  I1      Town      town
    B3   110  I2      West bar  west

    Lines and transformers: 1
    Id      Class          From  To  Name
    feeder  ACLineSegment  B1    B2

    Dangling equipment: 1
    Id       Class    Reason                          Name
    coupler  Breaker  disconnected or out of service

    Unsupplied islands: none

    Set closed: coupler
    Verdict: clean

    """
  state = position("coupler", "true") + out_of_service("coupler")
  expect stitch([substation(), state], "--close coupler") == CommandResult { stdout }
}

test "a step that can't be tried is refused, with no output" with scenarios {
  (options, reason) = each(
    ("--open copler", "copler, which no file defines"),
    ("--close '#coupler'", "#coupler, which no file defines"),
    ("--open feeder", "feeder, since ACLineSegment isn't a supported switch class"),
    ("--open coupler --close coupler", "coupler, which is given to both --open and --close"),
  )
  expect try_step("{each("", "--csv lines", "--case")} {options}")
    == CommandResult { exit_code: 2, stderr: "stitch: can't set {reason}\n" }
}

test "a trial that isn't clean still lists its switches, and has no case" with scenarios {
  (more, problem): (Text, Str) = each(
    (
      position("s", "true") + equipment("Fuse", "s", ["bay"]),
      "s is a closed switch with an end that has no point (f2:3)",
    ),
    (
      position("s", "true") + equipment("Fuse", "s", ["bay", "east"]) + position("s", "false"),
      "s has values of Switch.open that disagree (f2:3)",
    ),
    (
      position("s", "true")
        + equipment("Fuse", "s", ["bay", "x"])
        + level("lv", "20")
        + point("x", "lv"),
      "B1 mixes voltage levels: bay is at 110 kV, x is at 20 kV",
    ),
  )
  verdict = "Set closed: s\n{not_clean([problem])}"
  tables = try_step("--close s", more)
  expect tables.exit_code == 1 and tables.stdout.ends_with("\n\n{verdict}")
  expect try_step("--case --close s", more) == CommandResult { exit_code: 1, stderr: verdict }
}

test "a named switch's id may start with a dash, and can't end its line" with scenarios {
  odd = define("Fuse", "-x&#x85;&#x2028;quit")
  option = "--open '-x\u{85}\u{2028}quit'"
  expect try_step(option, odd).stdout.ends_with("\nSet open: -x\u{FFFD}\u{FFFD}quit\n{clean}")
  expect try_step("--case {option}", odd).stdout.ends_with("\n% set open: -x\u{FFFD}\u{FFFD}quit\n")
}
