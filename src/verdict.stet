// Decides whether a model is clean.
import ./catalog { Fault }
import ./grid { Grid }
import ./groups { Groups }
import ./resolve { Model }

pub type Problem =
  | input(Fault)
  | no_points
  | no_position(switch: Text)
  | mixed_voltages(bus: Size)
  | unknown_voltage(bus: Size)

pub spec fn has_every_position(grid: Grid) -> Bool {
  every item in grid.equipment { item.role != :switch(:unknown) }
}

// An unknown voltage might be a different one.
pub spec fn have_one_voltage(grid: Grid, a: Size, b: Size) -> Bool {
  a == b
    or (a < grid.points.size
      and b < grid.points.size
      and grid.points[a].voltage is not none
      and grid.points[a].voltage == grid.points[b].voltage)
}

spec fn has_one_voltage_per_bus(grid: Grid, buses: Groups) -> Bool {
  every a, bus in buses.of {
    every b, other in buses.of {
      if bus == other { have_one_voltage(grid, a, b) }
    }
  }
}

// The model is clean if there are none.
pub fn find_problems(model: Model, buses: Groups) -> List<Problem> {
  require buses.of.size == model.grid.points.size
  claim result.is_empty()
    == (model.faults.is_empty()
      and not model.grid.points.is_empty()
      and has_every_position(model.grid)
      and has_one_voltage_per_bus(model.grid, buses))

  grid = model.grid
  var problems = model.faults.map(fault => Problem.input(fault))
  if grid.points.is_empty() { problems.push(:no_points) }
  problems + missing_positions(grid) + voltage_problems(grid, buses)
}

fn missing_positions(grid: Grid) -> List<Problem> {
  claim result.is_empty() == has_every_position(grid)

  grid.equipment
    .filter(item => item.role is :switch(:unknown))
    .map(item => Problem.no_position(item.id))
}

fn voltage_problems(grid: Grid, buses: Groups) -> List<Problem> {
  require buses.of.size == grid.points.size
  claim result.is_empty() == has_one_voltage_per_bus(grid, buses)

  var problems = List<Problem>()
  members = buses.members()
  for bus, points in members {
    invariant problems.is_empty() == every earlier in members[..bus] { is_uniform(grid, earlier) }

    if voltage_problem(grid, bus, points) is some(problem) { problems.push(problem) }
  }

  problems
}

spec fn is_uniform(grid: Grid, points: [Size]) -> Bool {
  every a in points {
    every b in points { have_one_voltage(grid, a, b) }
  }
}

fn voltage_problem(grid: Grid, bus: Size, points: [Size]) -> Problem? {
  require every point in points { point < grid.points.size }
  claim (result is none) == is_uniform(grid, points)

  // A lone point, such as a tap on a line, has nothing to be mixed with.
  if points.all(point => point == points[0]) { return none }

  known = points.filter_map(point => grid.points[point].voltage)
  if known.any(voltage => voltage != known[0]) { return :mixed_voltages(bus) }
  if points.any(point => grid.points[point].voltage is none) { return :unknown_voltage(bus) }
  none
}
