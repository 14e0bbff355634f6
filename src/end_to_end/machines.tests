// Machines, with their units and their modes.
import server/scenarios { CommandResult }
import ../cim_samples { define, equipment, in_service, in_unit, level, point, reference, value }
import ../flow_samples { injection, machine }
import ../main { clean, no_case, not_clean, stitch }
import ./networks { town }

test "a machine is left out of a case while its unit is out of service" with scenarios {
  machines = machine("hydro", "a", "-152", "0")
    + in_unit("hydro", "dam")
    + in_service("hydro")
    + machine("gas", "b", "-40", "0")
    + in_unit("gas", "plant")
    + define("HydroGeneratingUnit", "dam")
    + define("ThermalGeneratingUnit", "plant")
    + define("WindGeneratingUnit", "spare", value("Equipment.inService", "false"))
  outage = `<HydroGeneratingUnit rdf:about="#dam">`
    + value("Equipment.inService", "false")
    + "</HydroGeneratingUnit>"
    + in_service("plant")
  stdout = """
    function mpc = stitched
    mpc.version = '2';
    mpc.baseMVA = 100;
    mpc.bus = [
    1 1 0 0 0 0 1 1 0 110 1 1.1 0.9;
    2 3 40 10 0 0 1 1 0 110 1 1.1 0.9;
    ];
    mpc.gen = [
    2 40 0 9999 -9999 1 100 1 9999 -9999; % gas
    ];
    mpc.branch = [
    1 2 0.01 0.1 0 0 0 0 0 0 1 -360 360; % tie
    ];
    % left out: hydro

    """
  expect stitch([town(), machines, outage], "--case") == CommandResult { stdout, stderr: clean }
}

test "machines that share a unit go out of service with it, and that's clean" with scenarios {
  machines = equipment("SynchronousMachine", "g1", ["a"])
    + in_unit("g1", "dam")
    + equipment("SynchronousMachine", "g2", ["a"])
    + in_unit("g2", "dam")
    + define("HydroGeneratingUnit", "dam", value("Equipment.inService", "0"))
  stdout = """
    Buses: 2
    Bus  kV   Island  Name  Points
    B1   110  I1            a
    B2   110  I1            b

    Lines and transformers: 1
    Id   Class          From  To  Name
    tie  ACLineSegment  B1    B2

    Dangling equipment: 3
    Id   Class               Reason                          Name
    g1   SynchronousMachine  disconnected or out of service
    g2   SynchronousMachine  disconnected or out of service
    tie  ACLineSegment       nothing else is at a

    Unsupplied islands: 1
    Island  Buses
    I1      B1 B2

    Verdict: clean

    """
  expect stitch([town(), machines]) == CommandResult { stdout }
}

test "a machine whose unit isn't defined gets no case" with scenarios {
  hydro = machine("hydro", "a", "-40", "0") + in_unit("hydro", "nowhere")
  expect stitch([town(), hydro], "--case") == no_case(
    "hydro has nowhere as its RotatingMachine.GeneratingUnit, which no file defines (f1:2)"
  )
}

test "a unit's invalid service detaches its machines, and its other mistakes don't" with scenarios {
  grid = level("hv", "110")
    + point("a", "hv")
    + point("b", "hv")
    + define("HydroGeneratingUnit", "dam", value("Equipment.inService", "no"))
    + define("ThermalGeneratingUnit", "plant", value("Switch.open", "true"))
    + equipment("SynchronousMachine", "g1", ["a"])
    + in_unit("g1", "dam")
    + equipment("SynchronousMachine", "g2", ["a"])
    + in_unit("g2", "dam")
    + equipment("SynchronousMachine", "gas", ["b"])
    + in_unit("gas", "plant")
    + equipment("EnergyConsumer", "town", ["b"])
  tables = """
    Buses: 2
    Bus  kV   Island  Name  Points
    B1   110  I1            a
    B2   110  I2            b

    Lines and transformers: none

    Dangling equipment: 2
    Id  Class               Reason                          Name
    g1  SynchronousMachine  disconnected or out of service
    g2  SynchronousMachine  disconnected or out of service

    Unsupplied islands: 1
    Island  Buses
    I1      B1

    """
  verdict = not_clean([
    `dam has an invalid Equipment.inService, "no" (f0:6)`,
    "plant has Switch.open, but is of class ThermalGeneratingUnit (f0:7)",
  ])
  expect stitch([grid]) == CommandResult { exit_code: 1, stdout: "{tables}\n{verdict}" }
}

test "a machine's mode on another source is reported, and the source still supplies"
    with scenarios {
  infeed = injection("infeed", "a", "-40")
  as_motor = `<SynchronousMachine rdf:about="#infeed">`
    + reference("SynchronousMachine.operatingMode", "SynchronousMachineOperatingMode.motor")
    + "</SynchronousMachine>"
  problem =
    "infeed has SynchronousMachine.operatingMode, but is of class ExternalNetworkInjection (f1:2)"
  expect stitch([town(), infeed, as_motor], "--case") == no_case(problem)

  tables = stitch([town(), infeed, as_motor])
  expect tables.exit_code == 1
    and tables.stdout.ends_with("Unsupplied islands: none\n\n{not_clean([problem])}")
}
