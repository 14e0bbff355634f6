import ./samples { grid_of }

test "closed switches and joins make one bus, in any mix" {
  grid = grid_of(
    [110, 110, 110, 110, 110],
    [(:switch(:closed), [0, 1]), (:switch(:closed), [4, 3])],
    joins: [[1, 3]],
  )
  expect group_points(grid, :bus).of == [0, 0, 1, 0, 0]
}

test "nothing else merges two points" {
  role: Role =
    each(:switch(:open), :switch(:unknown), :line, :transformer, :source, :load, :passive)
  expect group_points(grid_of([110, 110], [(role, [0, 1])]), :bus).of == [0, 1]
}

test "a ring stays one bus when one of its switches opens" {
  ring = grid_of(
    [110, 110, 110],
    [(:switch(:closed), [0, 1]), (:switch(:open), [1, 2]), (:switch(:closed), [2, 0])],
  )
  expect group_points(ring, :bus).count == 1
}

test "supply crosses lines, transformers, joins and closed switches, and nothing else" {
  grid = grid_of(
    [110, 110, 20, 20, 20, 20, 20],
    [
      (:source, [0]),
      (:line, [0, 1]),
      (:transformer, [1, 2]),
      (:switch(:closed), [3, 4]),
      (:switch(:open), [4, 5]),
      (:switch(:unknown), [4, 6]),
      (:load, [6]),
    ],
    joins: [[2, 3]],
  )
  islands = group_points(grid, :island)
  expect islands.of == [0, 0, 0, 0, 0, 1, 2]
    and find_supplied(grid, islands) == [true, false, false]
}
