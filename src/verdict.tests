import ./grid { Role }
import ./samples { grid_of, line_with }
import ./topology

fn problems_of(grid: Grid) -> List<Problem> {
  (buses, circuits) = (topology.group_points(grid, :bus), topology.group_points(grid, :circuit))
  find_problems(Model { grid, faults: [] }, Voltages.of(grid), buses, circuits)
}

test "a missing position prevents a clean verdict, even where it couldn't change a bus" {
  expect problems_of(grid_of([110, 110], [(:switch(:unknown), [0, 1])], joins: [[0, 1]]))
    == [:no_position("e0")]
}

test "a switch or a join between two voltages prevents a clean verdict" {
  expect problems_of(grid_of([20, 110, 400], [(:switch(:closed), [1, 2])])) == [:mixed_voltages(1)]
  expect problems_of(grid_of([380, 400], joins: [[0, 1]])) == [:mixed_voltages(0)]
}

test "a point with no voltage doesn't hide a mix" {
  expect problems_of(grid_of([none, 110, 400], joins: [[1, 0], [0, 2]])) == [:mixed_voltages(0)]
}

test "a point needs a voltage only if it shares its bus" {
  expect problems_of(grid_of([110, none], [(:line, [0, 1])])) == []
  expect problems_of(grid_of([110, none], joins: [[0, 1]])) == [:unknown_voltage(0)]
}

test "a transformer or an open switch keeps two voltages apart" {
  expect problems_of(grid_of([110, 400], [(:transformer, [0, 1]), (:switch(:open), [0, 1])])) == []
}

test "each set of buses that lines connect has at most one problem" {
  grid = grid_of(
    [400, 110, 20, 110, 110, 20],
    [(:line, [0, 1]), (:line, [1, 2]), (:transformer, [2, 3]), (:line, [3, 4]), (:line, [4, 5])],
  )
  expect problems_of(grid) == [:voltage_change(0, 1), :voltage_change(3, 5)]
}

test "a line may run between two voltages while an end isn't attached" {
  line = line_with([:at(0), :disconnected(1)])
  expect problems_of(Grid { ..grid_of([110, 400]), equipment: [line] }) == []
}

test "a mixed bus is named for a line only if it lacks a voltage, and no other two buses differ" {
  (lines, changes): (List<List<Size>>, List<Problem>) = each(
    ([[0, 3]], []),
    ([[1, 2]], [:voltage_change(1, 0)]),
    ([[1, 2], [0, 3]], [:voltage_change(1, 2)]),
  )
  grid = grid_of([110, 400, 20, 110], lines.map(ends => (Role.line, ends)), joins: [[0, 1]])
  expect problems_of(grid) == [Problem.mixed_voltages(0)] + changes
}

test "an empty model isn't clean" { expect problems_of(grid_of([])) == [:no_points] }
