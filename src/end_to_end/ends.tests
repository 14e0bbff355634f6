// Equipment's ends, including those that are missing.
import server/scenarios { CommandResult }
import ../cim_samples { define, describe, equipment, level, point, position, reference }
import ../main { buses_with_problems, clean, stitch }

// The point a is at 400 kV, and has a source.
fn one_level() -> Text {
  level("hv", "400") + point("a", "hv") + equipment("EnergySource", "gen", ["a"])
}

test "a closed breaker whose terminal names no point isn't clean, though a point names it"
    with scenarios {
  far_side = point("b", "hv")
    + describe("b", reference("ConnectivityNode.Terminals", "cb.2"))
    + equipment("EnergyConsumer", "load", ["b"])
  breaker = equipment("Breaker", "cb", ["a"])
    + position("cb", "false")
    + define("Terminal", "cb.2", reference("Terminal.ConductingEquipment", "cb"))
  near_side = one_level()
  files = [near_side[..], far_side[..], breaker[..]]
  expect stitch(files, "--csv buses") == buses_with_problems(
    ["B1,400,I1,,a", "B2,400,I2,,b"],
    ["cb is a closed switch with an end that has no point (f2:2)"],
  )
  expect stitch(files).stdout.contains("cb    Breaker         an end has no point\n")
}

test "a closed switch with one terminal isn't clean" with scenarios {
  stub = equipment("Disconnector", "stub", ["a"]) + position("stub", "false")
  expect stitch([one_level(), equipment("EnergyConsumer", "load", ["a"]), stub], "--csv buses")
    == buses_with_problems(
      ["B1,400,I1,,a"],
      ["stub is a closed switch with an end that has no point (f2:2)"],
    )
}
