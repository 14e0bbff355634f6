// Groups a grid's points by what connects them.
import ./grid { Grid, Role }
import ./groups { Groups, Route }

part proofs/topology

// How far a group extends. Boundary joins are always followed.
pub type Reach =
  | place    // through nothing else
  | bus      // through closed switches
  | circuit  // through those and lines, which can't change the voltage
  | island   // through those and transformers

// The rule, for the claims. `conducts` is the code's own copy, which the proof compares with it.
pub spec fn may_cross(reach: Reach, role: Role) -> Bool {
  match reach {
    :place => false
    :bus => role == :switch(:closed)
    :circuit => role == :switch(:closed) or role == :line
    :island => role == :switch(:closed) or role == :line or role == :transformer
  }
}

pub spec fn are_adjacent(grid: Grid, reach: Reach, a: Size, b: Size) -> Bool {
  (any join in grid.joins { join.points.has(a) and join.points.has(b) })
    or any item in grid.equipment {
      may_cross(reach, item.role) and item.is_at(a) and item.is_at(b)
    }
}

pub spec fn leads(grid: Grid, reach: Reach, points: [Size], from: Size, to: Size) -> Bool {
  points.size > 0
    and points[0] == from
    and points[points.size - 1] == to
    and every i in 1..points.size { are_adjacent(grid, reach, points[i - 1], points[i]) }
}

pub spec fn are_connected(grid: Grid, reach: Reach, from: Size, to: Size) -> Bool {
  any route: Route { leads(grid, reach, route.nodes, from, to) }
}

pub spec fn is_grouped_by(grid: Grid, reach: Reach, found: Groups) -> Bool {
  found.of.size == grid.points.size and every a in 0..grid.points.size {
    every b in 0..grid.points.size {
      (found.of[a] == found.of[b]) == are_connected(grid, reach, a, b)
    }
  }
}

pub fn group_points(grid: Grid, reach: Reach) -> Groups {
  // Two points share a group exactly when a route connects them.
  claim is_grouped_by(grid, reach, result)

  bundles = find_bundles(grid, reach)
  proof routes_agree(grid, reach, bundles)
  groups.find(grid.points.size, bundles)
}

table conducts(reach: Reach, role: Role) -> Bool {
  :bus or :circuit or :island | :switch(:closed) => true
  :circuit or :island         | :line            => true
  :island                     | :transformer     => true
  _                           | _                => false
}

fn find_bundles(grid: Grid, reach: Reach) -> List<List<Size>> {
  claim every bundle in result {
    every point in bundle { point < grid.points.size }
  }

  claim every a: Size {
    every b: Size {
      groups.share_a_bundle(result, a, b) == are_adjacent(grid, reach, a, b)
    }
  }

  conductors = grid.equipment.filter(item => conducts(reach, item.role))
  grid.joins.map(join => join.points) + conductors.map(item => item.points())
}

pub spec fn is_supplied(grid: Grid, point: Size) -> Bool {
  any item in grid.equipment {
    item.role == :source and any end in item.ends {
      end.link is :at(feed) and are_connected(grid, :island, feed, point)
    }
  }
}

// Says for each island whether a source is attached to it.
pub fn find_supplied(grid: Grid, islands: Groups) -> List<Bool> {
  proved require is_grouped_by(grid, :island, islands)
  claim result.size == islands.count
  claim every point, island in islands.of { result[island] == is_supplied(grid, point) }

  feeds = grid.equipment.filter(item => item.role is :source).flat_map(item => item.points())
  var has_source = List.filled(islands.count, false)
  for done, feed in feeds {
    invariant every island, flag in has_source {
      flag == any earlier in feeds[..done] { islands.of[earlier] == island }
    }

    has_source[islands.of[feed]] = true
  }

  has_source
}
