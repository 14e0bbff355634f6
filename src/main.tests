// Runs the real main, and the real Go code, on a simulated machine. The tests here are about files,
// options and exit codes, and those in end_to_end/ are about the answers.
import server/scenarios { CommandResult, run_command, start_command }
import ./cim_samples {
  base_voltage, define, describe, document, equipment, point, position, reference, value,
}
import ./end_to_end/networks { town, west }

// Runs the command on these files, which are named f0, f1 and so on.
pub fn stitch(bodies: [Str], options: Str = "") -> CommandResult {
  var result = CommandResult {}
  scenarios.run(main, autostart: false, () => {
    names = List.filled_by(bodies.size, at => "f{at}")
    for at, body in bodies { scenarios.write_file(names[at], document(body)) }
    result = run_command(options + " " + names.join(" "))
  })

  result
}

pub const clean = "Verdict: clean\n"

pub fn not_clean(problems: [Str]) -> Text {
  "Verdict: not clean, with {problems.size.with_noun("problem", "problems")}\n"
    + problems.map(problem => "- {problem}\n").join("")
}

// What `--csv buses` gives for a model that isn't clean.
pub fn buses_with_problems(buses: [Str], problems: [Str]) -> CommandResult {
  stdout = "Bus,kV,Island,Name,Points\n{buses.join("\n")}\n"
  CommandResult { exit_code: 1, stdout, stderr: not_clean(problems) }
}

// What `--case` gives for a model that has one problem.
pub fn no_case(problem: Str) -> CommandResult {
  CommandResult { exit_code: 1, stderr: not_clean([problem]) }
}

test "every file is read, however many there are" with scenarios {
  files = List.filled_by(100, at => define("ConnectivityNode", "p{at.zero_pad(2)}"))
  rows = List.filled_by(100, at => "B{at + 1},?,I{at + 1},,p{at.zero_pad(2)}\n")
  expect stitch(files.map(file => file[..]), "--csv buses")
    == CommandResult { stdout: "Bus,kV,Island,Name,Points\n" + rows.join(""), stderr: clean }
}

test "files in CIM 16 and CIM 100 share a base voltage, to the nearest volt" with scenarios {
  older = base_voltage("kv", "13.800000190734863")
    + define("VoltageLevel", "west", reference("VoltageLevel.BaseVoltage", "kv"))
    + define("Bay", "bay", reference("Bay.VoltageLevel", "west"))
    + point("w1", "west")
    + describe("w1", value("IdentifiedObject.name", "Works"))
    + point("w2", "bay")
    + equipment("EnergySource", "infeed", ["w1"])
    + equipment("Fuse", "fuse", ["w1", "w2"])
    + position("fuse", "0")
  newer = base_voltage("kv", "13.8")
    + define("VoltageLevel", "east", reference("VoltageLevel.BaseVoltage", "kv"))
    + point("e1", "east")
    + describe("w1", value("IdentifiedObject.name", "Foundry"))
    + equipment("ACLineSegment", "cable", ["w2", "e1"])
    + equipment("ConformLoad", "homes", ["e1"])
  stdout = """
    Buses: 2
    Bus  kV    Island  Name     Points
    B1   13.8  I1               e1
    B2   13.8  I1      Foundry  w1 w2

    Lines and transformers: 1
    Id     Class          From  To  Name
    cable  ACLineSegment  B2    B1

    Dangling equipment: none

    Unsupplied islands: none

    Verdict: clean

    """
  scenarios.run(main, autostart: false, () => {
    scenarios.write_file("west", document(older, "http://iec.ch/TC57/2013/CIM-schema-cim16#"))
    scenarios.write_file("east", document(newer))
    expect run_command("west east") == CommandResult { stdout }
  })
}

test "a file that can't be read is refused, with exit code 2" with scenarios {
  scenarios.run(main, autostart: false, files: [("page.xml", "\n<html/>")], () => {
    expect run_command("gone.xml")
      == CommandResult { exit_code: 2, stderr: "stitch: gone.xml: no such file or folder\n" }
    expect run_command("page.xml")
      == CommandResult { exit_code: 2, stderr: "stitch: page.xml:2: expected an rdf:RDF element\n" }
    expect run_command("").exit_code == 2
  })
}

test "a file of positions in a mistyped namespace is refused" with scenarios {
  (id, tag, text) = each(("s", "Switch.open", "true"), ("tie.1", "ACDCTerminal.connected", "false"))
  space = "http://iec.ch/TC57/CIM100"
  scenarios.run(main, autostart: false, () => {
    scenarios.write_file("network", document(west() + position("s", "false")))
    scenarios.write_file("positions", document(describe(id, value(tag, text)), space))
    expect run_command("network positions") == CommandResult {
      exit_code: 2,
      stderr: "stitch: positions:2: {tag} is in an unknown namespace, \"{space}\"\n",
    }
  })
}

test "two regions that define one point are refused" with scenarios {
  border = define("ConnectivityNode", "border")
  expect stitch([border, border])
    == CommandResult { exit_code: 2, stderr: "stitch: f1:2: border is already defined at f0:2\n" }
}

test "a switch or a position inside another object is refused" with scenarios {
  inner = each(
    `<Breaker rdf:ID="unset"/>`,
    `<Breaker rdf:about="#s" xmlns:cim="http://iec.ch/TC57/CIM100#" cim:Switch.open="true"/>`,
  )
  expect stitch([west(), position("s", "false"), define("Substation", "site", inner)])
    == CommandResult { exit_code: 2, stderr: "stitch: f2:2: Breaker has a nested object\n" }
}

test "a case and a CSV table can't both be asked for" with scenarios {
  expect stitch([town()], each("--case --csv buses", "--csv lines --case")) == CommandResult {
    exit_code: 2,
    stderr: "stitch: --case and --csv can't be used together (see --help)\n",
  }
}

test "output that's lost isn't reported as clean" with scenarios {
  scenarios.run(
    main,
    autostart: false,
    files: [("f", document(define("ConnectivityNode", "a")))],
    () => {
      process = start_command(each("f", "--case f"))
      process.close_output()
      expect process.wait_for_exit(1m) == 3
    },
  )
}
