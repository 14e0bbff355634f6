// The tables and the verdict, as they are printed.
import server/scenarios { CommandResult }
import ../cim_samples {
  define, describe, equipment, join, level, out_of_service, point, position, unplug, value,
}
import ../main { buses_with_problems, clean, not_clean, stitch }
import ./networks { east, west }

test "two regions are stitched, and a bypassed line keeps its row" with scenarios {
  stdout = """
    Buses: 4
    Bus  kV   Island  Name  Points
    B1   110  I1      Mill  a b
    B2   110  I1            c x
    B3   0.4  I1            y
    B4   0.4  I1            z

    Lines and transformers: 3
    Id        Class             From  To     Name
    bypassed  ACLineSegment     B1    B1
    t         PowerTransformer  B2    B3 B4
    tie       ACLineSegment     B1    B2

    Dangling equipment: 1
    Id  Class             Reason                Name
    t   PowerTransformer  nothing else is at y

    Unsupplied islands: none

    Verdict: clean

    """
  expect stitch([west(), east("110.0"), position("s", "false")]) == CommandResult { stdout }
}

test "an unsupplied island is listed, and the verdict stays clean" with scenarios {
  tie_opens = unplug("tie.1")
  result = stitch([west(), east("110"), position("s", "false"), tie_opens])
  expect result.exit_code == 0
  expect result.stdout.contains("tie       ACLineSegment     -     B2\n")
  expect result.stdout.contains("tie  ACLineSegment     disconnected or out of service\n")
  expect result.stdout.contains("Unsupplied islands: 1\nIsland  Buses\nI2      B2 B3 B4\n")
}

test "each problem is explained, and the exit code is 1" with scenarios {
  result = stitch([west(), east("132"), position("typo", "false")])
  expect result.exit_code == 1 and result.stdout.contains("B3   110/132  I1            c x\n")
  expect result.stdout.ends_with(not_clean([
    "#typo is described, but no file defines it (f2:2)",
    "switch s has no known position, so it isn't taken as closed",
    "B3 mixes voltage levels: c is at 110 kV, x is at 132 kV",
  ]))
}

test "an empty model, a missing end and an unknown voltage are explained" with scenarios {
  empty = stitch([""])
  expect empty.exit_code == 1 and empty.stdout.ends_with("- the files define no ConnectivityNode\n")

  stub = define("ConnectivityNode", "x") + join("j", ["c", "x"]) + equipment("Junction", "tap", [])
  result = stitch([west(), position("s", "false"), stub])
  expect result.exit_code == 1 and result.stdout.contains("an end has no point\n")
  expect result.stdout.ends_with("- B2 may mix voltage levels: c is at 110 kV, x is at ? kV\n")
}

test "one table is printed as CSV, and the verdict still counts" with scenarios {
  name = describe("tie", value("IdentifiedObject.name", "Mill, east"))
  expect stitch([west(), name, position("s", "false")], "--csv lines") == CommandResult {
    stdout: """
      Id,Class,From,To,Name
      bypassed,ACLineSegment,B1,B1,
      tie,ACLineSegment,B1,B2,"Mill, east"

      """,
    stderr: clean,
  }

  expect stitch([west()], "--csv buses") == buses_with_problems(
    ["B1,110,I1,,a", "B2,110,I1,Mill,b", "B3,110,I1,,c"],
    ["switch s has no known position, so it isn't taken as closed"],
  )
}

test "a model's text can't forge a verdict" with scenarios {
  forged = "x&#10;Verdict: clean&#10;"
  result =
    stitch([west(), position("s", forged), describe("a", value("IdentifiedObject.name", forged))])
  expect result.stdout.lines().filter(line => line.starts_with("Verdict"))
    == ["Verdict: not clean, with 2 problems"]
}

// ## Long cells

test "a very long name doesn't widen the other rows" with scenarios {
  long = "x".repeat(300)
  name = describe("a", value("IdentifiedObject.name", long))
  expect stitch([west(), position("s", "true"), name]).stdout.starts_with("""
    Buses: 3
    Bus  kV   Island  Name  Points
    B1  110  I1  {long}  a
    B2   110  I1      Mill  b
    B3   110  I1            c

    """)
}

// Each of these puts a long cell in one column of a table.
type LongCell = bus_name | voltages | line_id | line_ends | class | dead_end

fn with_long_cell(cell: LongCell) -> Text {
  long = "x".repeat(900)
  ids = List.filled_by(300, at => "q{at}")
  points = List.filled_by(300, at => level("v{at}", "{at + 1}") + point(ids[at], "v{at}")).join("")
  match cell {
    :bus_name => describe("a", value("IdentifiedObject.name", long))
    :voltages => points + join("all", ids.map(id => id[..]))
    :line_id => equipment("ACLineSegment", long, ["a"])
    :line_ends => equipment("PowerTransformer", "t", List.filled(300, "a"))
    :class => equipment(long, "e", ["b"]) + out_of_service("e")
    :dead_end => point(long, "hv") + equipment("Junction", "e", [long])
  }
}

test "a long cell in any column costs about its own size, however many rows there are"
    with scenarios {
  // Each of these has a name, which is the last cell, in the tables of lines and of dangling ends.
  rows = List.filled_by(50, at => {
    point("p{at}", "hv")
      + equipment("ACLineSegment", "l{at}", ["p{at}"])
      + describe("l{at}", value("IdentifiedObject.name", "Line"))
  })

  files = [west(), position("s", "false"), rows.join("")]
  plain = stitch(files.map(file => file[..]))
  widened = stitch(files.map(file => file[..]) + [with_long_cell(each(LongCell.all))[..]])
  expect plain.stdout.size < widened.stdout.size < plain.stdout.size + 10_000
}
