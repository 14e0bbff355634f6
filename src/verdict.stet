// Decides whether a model is clean.
import ./catalog { Fault }
import ./grid { Grid, Kilovolts }
import ./groups { Groups }
import ./resolve { Model }
import ./voltages { Voltages }

pub type Problem =
  | input(Fault)
  | no_points
  | no_position(switch: Text)
  | mixed_voltages(bus: Size)
  | unknown_voltage(bus: Size)
  | voltage_change(from_bus: Size, to_bus: Size)  // Lines connect them, at different voltages.
  // Only a power flow's case has the rest.
  | no_voltage(equipment: Text, bus: Size)
  | no_impedance(equipment: Text, from_bus: Size)
  | no_ratio(equipment: Text, from_bus: Size)

pub spec fn has_every_position(grid: Grid) -> Bool {
  every item in grid.equipment { item.role != :switch(:unknown) }
}

// An unknown voltage might be a different one.
pub spec fn have_one_voltage(voltages: Voltages, a: Size, b: Size) -> Bool {
  voltages.agree(a, b) and (a == b or (voltages.is_known(a) and voltages.is_known(b)))
}

spec fn has_one_voltage_per_bus(voltages: Voltages, buses: Groups) -> Bool {
  every a, bus in buses.of {
    every b, other in buses.of {
      if bus == other { have_one_voltage(voltages, a, b) }
    }
  }
}

spec fn has_one_voltage_per_circuit(voltages: Voltages, circuits: Groups) -> Bool {
  every a, circuit in circuits.of {
    every b, other in circuits.of {
      if circuit == other { voltages.agree(a, b) }
    }
  }
}

// The model is clean if there are none.
pub fn find_problems(
  model: Model,
  voltages: Voltages,
  buses: Groups,
  circuits: Groups,
) -> List<Problem> {
  require buses.of.size == voltages.at_point.size, circuits.of.size == buses.of.size
  claim result.is_empty()
    == (model.faults.is_empty()
      and not model.grid.points.is_empty()
      and has_every_position(model.grid)
      and has_one_voltage_per_bus(voltages, buses)
      and has_one_voltage_per_circuit(voltages, circuits))

  grid = model.grid
  var problems = model.faults.map(fault => Problem.input(fault))
  if grid.points.is_empty() { problems.push(:no_points) }
  problems
    + missing_positions(grid)
    + voltage_problems(voltages, buses)
    + voltage_changes(voltages, buses, circuits)
}

fn missing_positions(grid: Grid) -> List<Problem> {
  claim result.is_empty() == has_every_position(grid)

  grid.equipment
    .filter(item => item.role is :switch(:unknown))
    .map(item => Problem.no_position(item.id))
}

fn voltage_problems(voltages: Voltages, buses: Groups) -> List<Problem> {
  require buses.of.size == voltages.at_point.size
  claim result.is_empty() == has_one_voltage_per_bus(voltages, buses)

  var problems = List<Problem>()
  members = buses.members()
  for bus, points in members {
    invariant problems.is_empty()
      == every earlier in members[..bus] { is_uniform(voltages, earlier) }

    if voltage_problem(voltages, bus, points) is some(problem) { problems.push(problem) }
  }

  problems
}

spec fn is_uniform(voltages: Voltages, points: [Size]) -> Bool {
  every a in points {
    every b in points { have_one_voltage(voltages, a, b) }
  }
}

fn voltage_problem(voltages: Voltages, bus: Size, points: [Size]) -> Problem? {
  require every point in points { point < voltages.at_point.size }
  claim (result is none) == is_uniform(voltages, points)

  if voltages.levels(points).size > 1 { return :mixed_voltages(bus) }

  // A lone point, such as a tap on a line, has nothing to be mixed with.
  if points.all(point => point == points[0]) { return none }
  if points.any(point => voltages.at_point[point].is_empty()) { return :unknown_voltage(bus) }
  none
}

fn voltage_changes(voltages: Voltages, buses: Groups, circuits: Groups) -> List<Problem> {
  require buses.of.size == voltages.at_point.size, circuits.of.size == buses.of.size
  claim if has_one_voltage_per_bus(voltages, buses) {
    result.is_empty() == has_one_voltage_per_circuit(voltages, circuits)
  }

  levels = bus_levels(voltages, buses)
  var problems = List<Problem>()
  members = circuits.members()
  for circuit, points in members {
    invariant if has_one_voltage_per_bus(voltages, buses) {
      problems.is_empty() == every earlier in members[..circuit] { voltages.all_agree(earlier) }
    }

    if voltage_change(levels, buses.holding(points)) is some(problem) { problems.push(problem) }
  }

  problems
}

fn bus_levels(voltages: Voltages, buses: Groups) -> List<List<Kilovolts>> {
  require buses.of.size == voltages.at_point.size
  claim result.size == buses.count
  claim if has_one_voltage_per_bus(voltages, buses) {
    (every levels in result { levels.size <= 1 }) and every point, bus in buses.of {
      every voltage: Kilovolts { result[bus].has(voltage) == voltages.has(point, voltage) }
    }
  }

  members = buses.members()
  levels = members.map(points => voltages.levels(points))
  prove if has_one_voltage_per_bus(voltages, buses) {
    every bus, points in members { is_uniform(voltages, points) and levels[bus].size <= 1 }
  }

  levels
}

// Finds two of a circuit's buses whose known voltages differ. `levels` has every bus's voltages.
fn voltage_change(levels: [List<Kilovolts>], buses: [Size]) -> Problem? {
  require every bus in buses { bus < levels.size }
  claim if every bus in buses { levels[bus].size <= 1 } {
    (result is none) == every a in buses {
      every b in buses {
        every voltage in levels[a] { levels[b].is_empty() or levels[b].has(voltage) }
      }
    }
  }

  first = try buses.first_where(bus => levels[bus].size == 1)
  others = buses.filter(bus => not levels[bus].is_empty() and not levels[bus].has(levels[first][0]))

  // A mixed bus has a problem of its own, so it's named only if no other will do.
  :voltage_change(first, try others.min_by(bus => levels[bus].size))
}
