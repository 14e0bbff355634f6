// Properties that are misspelled, or are skipped.
import server/scenarios { CommandResult }
import ../cim_samples { define, describe, equipment, level, point, position, reference, value }
import ../flow_samples { machine, shunt }
import ../main { buses_with_problems, clean, not_clean, stitch }
import ./networks { town }

test "an outage whose name has a letter outside ASCII isn't lost" with scenarios {
  (id, slip, tag, line) = each(
    ("coupler", "Equipment.inServíce", "Equipment.inService", 6),
    ("coupler.1", "ACDCTerminal.\u{441}onnected", "ACDCTerminal.connected", 7),
  )
  grid = level("hv", "110")
    + point("a", "hv")
    + point("b", "hv")
    + equipment("Breaker", "coupler", ["a", "b"])
    + position("coupler", "false")
  expect stitch([grid, describe(id, value(slip, "false"))], "--csv buses") == buses_with_problems(
    ["B1,110,I1,,a", "B2,110,I2,,b"],
    ["{id} has {slip}, which may be a misspelling of {tag} (f0:{line})"],
  )
}

test "a property whose prefix has lost its colon isn't skipped" with scenarios {
  spur = equipment("ACLineSegment", "spur", ["a"])
    + define("Terminal", "spur.2", reference("Terminal.ConductingEquipment", "spur"))
  more = describe("tie", value("cim.Equipment.inService", "false"))
    + describe("spur.2", `<cimTerminal.ConnectivityNode xmlns="" rdf:resource="#b"/>`)
  slip = "which may be a misspelling of"
  expect stitch([town(), spur, more], "--csv lines") == CommandResult {
    exit_code: 1,
    stdout: "Id,Class,From,To,Name\nspur,ACLineSegment,B1,-,\ntie,ACLineSegment,-,-,\n",
    stderr: not_clean([
      "spur.2 has cimTerminal.ConnectivityNode, {slip} Terminal.ConnectivityNode (f1:4)",
      "tie has cim.Equipment.inService, {slip} Equipment.inService (f0:6)",
    ]),
  }
}

fn terminal_values(is_connected: Str, number: Str) -> Text {
  value("ACDCTerminal.connected", is_connected) + value("ACDCTerminal.sequenceNumber", number)
}

test "DC terminals are skipped, and a reactor or an idle shunt is valid" with scenarios {
  grid = machine("hydro", "a", "-40", "0")
    + shunt("reactor", "b", "-1e-3", "1.5")
    + shunt("bank", "b", "1e-3", "-0")
  dc = define("DCLineSegment", "cable")
    + define("DCTerminal", "cable.1", terminal_values("true", "1"))
    + define("ACDCConverterDCTerminal", "pole.1", terminal_values("false", "2"))
  stdout = """
    function mpc = stitched
    mpc.version = '2';
    mpc.baseMVA = 100;
    mpc.bus = [
    1 3 0 0 0 0 1 1 0 110 1 1.1 0.9;
    2 1 40 10 0 -18.15 1 1 0 110 1 1.1 0.9;
    ];
    mpc.gen = [
    1 40 0 9999 -9999 1 100 1 9999 -9999; % hydro
    ];
    mpc.branch = [
    1 2 0.01 0.1 0 0 0 0 0 0 1 -360 360; % tie
    ];

    """
  expect stitch([town(), grid, dc], "--case") == CommandResult { stdout, stderr: clean }
}
