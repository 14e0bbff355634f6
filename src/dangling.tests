import ./grid { Kilovolts, Link, Role }
import ./samples { grid_of, line_with }

fn reasons(grid: Grid) -> List<(Text, Reason)> {
  find(grid).map(found => (copy grid.equipment[found.item].id, found.reason))
}

test "a tie line dangles until the neighbor's equipment is joined to it" {
  points: List<Kilovolts?> = [110, 110, 110]
  home: List<(Role, List<Size>)> = [(:source, [0]), (:line, [0, 1])]
  expect reasons(grid_of(points, home)) == [("e1", :dead_end(1))]
  expect reasons(grid_of(points, home, joins: [[1, 2]])) == [("e1", :dead_end(1))]
  expect reasons(grid_of(points, home + [(:load, [2])], joins: [[1, 2]])) == []
}

test "equipment behind an open switch doesn't dangle" {
  expect reasons(grid_of([110, 110], [(:source, [0]), (:switch(:open), [0, 1]), (:load, [1])]))
    == []
}

test "a line that only meets itself dangles" {
  expect reasons(grid_of([110], [(:line, [0, 0])])) == [("e0", :dead_end(0))]
}

test "an end that's attached to no point dangles" {
  (link, reason): (Link, Reason) = each((:loose, :loose), (:disconnected(0), :disconnected))
  grid = grid_of([110], [(:source, [0])])
  line = line_with([:at(0), link])
  expect reasons(Grid { ..grid, equipment: grid.equipment + [line] }) == [("l", reason)]
}
