import ./samples { grid_of }
import ./topology

fn problems_of(grid: Grid) -> List<Problem> {
  find_problems(Model { grid, faults: [] }, Voltages.of(grid), topology.group_points(grid, :bus))
}

test "a missing position prevents a clean verdict, even where it couldn't change a bus" {
  expect problems_of(grid_of([110, 110], [(:switch(:unknown), [0, 1])], joins: [[0, 1]]))
    == [:no_position("e0")]
}

test "a switch or a join between two voltages prevents a clean verdict" {
  expect problems_of(grid_of([20, 110, 400], [(:switch(:closed), [1, 2])])) == [:mixed_voltages(1)]
  expect problems_of(grid_of([380, 400], joins: [[0, 1]])) == [:mixed_voltages(0)]
}

test "a point with no voltage doesn't hide a mix" {
  expect problems_of(grid_of([none, 110, 400], joins: [[1, 0], [0, 2]])) == [:mixed_voltages(0)]
}

test "a point needs a voltage only if it shares its bus" {
  expect problems_of(grid_of([110, none], [(:line, [0, 1])])) == []
  expect problems_of(grid_of([110, none], joins: [[0, 1]])) == [:unknown_voltage(0)]
}

test "a transformer or an open switch keeps two voltages apart" {
  expect problems_of(grid_of([110, 400], [(:transformer, [0, 1]), (:switch(:open), [0, 1])])) == []
}

test "an empty model isn't clean" { expect problems_of(grid_of([])) == [:no_points] }
