// Why union-find's sets are exactly the connected groups.
part of groups

spec fn in_one_set(sets: graph.UnionFind, a: Size, b: Size) -> Bool {
  sets.smallest_in_set(a) == sets.smallest_in_set(b)
}

spec fn is_together(bundle: [Size], sets: graph.UnionFind) -> Bool {
  every a in bundle {
    every b in bundle { in_one_set(sets, a, b) }
  }
}

spec fn joins_only_connected(bundles: [List<Size>], sets: graph.UnionFind, count: Size) -> Bool {
  every a in 0..count {
    every b in 0..count {
      if in_one_set(sets, a, b) { are_connected(bundles, a, b) }
    }
  }
}

// ## Nodes in one set are connected

proof fn route_connects(bundles: [List<Size>], route: Route, from: Size, to: Size) {
  require leads(bundles, route.nodes, from, to)
  claim are_connected(bundles, from, to)
}

proof fn starts_apart(bundles: [List<Size>], sets: graph.UnionFind, count: Size) {
  require every node in 0..count { sets.smallest_in_set(node) == node }
  claim joins_only_connected(bundles, sets, count)
  prove every a in 0..count { are_connected(bundles, a, a) } by {
    route_connects(bundles, Route { nodes: [a] }, a, a)
  }
}

proof fn bridge(bundles: [List<Size>], a: Size, x: Size, y: Size, b: Size) {
  require are_connected(bundles, a, x), share_a_bundle(bundles, x, y), are_connected(bundles, y, b)
  claim are_connected(bundles, a, b)
  prove every first: Route {
    every second: Route {
      if leads(bundles, first.nodes, a, x) and leads(bundles, second.nodes, y, b) {
        are_connected(bundles, a, b)
      }
    }
  } by {
    route_connects(bundles, Route { nodes: first.nodes + second.nodes }, a, b)
  }
}

proof fn merge_is_justified(
  bundles: [List<Size>],
  before: graph.UnionFind,
  after: graph.UnionFind,
  count: Size,
  x: Size,
  y: Size,
) {
  require x < count, y < count, share_a_bundle(bundles, x, y)
  require joins_only_connected(bundles, before, count)
  require every a in 0..count {
    every b in 0..count {
      if in_one_set(after, a, b) {
        in_one_set(before, a, b)
          or (in_one_set(before, a, x) and in_one_set(before, y, b))
          or (in_one_set(before, a, y) and in_one_set(before, x, b))
      }
    }
  }

  claim joins_only_connected(bundles, after, count)
  prove every a in 0..count {
    every b in 0..count {
      if in_one_set(after, a, b) { are_connected(bundles, a, b) }
    }
  } by {
    if not in_one_set(before, a, b) {
      if in_one_set(before, a, x) {
        // The new route goes from a to x, across their bundle to y, and on to b.
        bridge(bundles, a, x, y, b)
      } else {
        bridge(bundles, a, y, x, b)
      }
    }
  }
}

// ## Connected nodes are in one set

proof fn route_stays_together(
  bundles: [List<Size>],
  sets: graph.UnionFind,
  nodes: [Size],
  a: Size,
  b: Size,
) {
  require every bundle in bundles { is_together(bundle, sets) }
  require leads(bundles, nodes, a, b)
  claim in_one_set(sets, a, b)

  if nodes.size > 1 {
    route_stays_together(bundles, sets, nodes[..nodes.size - 1], a, nodes[nodes.size - 2])
  }
}

proof fn connected_are_together(bundles: [List<Size>], sets: graph.UnionFind, count: Size) {
  require every bundle in bundles { is_together(bundle, sets) }
  claim every a in 0..count {
    every b in 0..count {
      if are_connected(bundles, a, b) { in_one_set(sets, a, b) }
    }
  }

  prove every a in 0..count {
    every b in 0..count {
      every route: Route {
        if leads(bundles, route.nodes, a, b) { in_one_set(sets, a, b) }
      }
    }
  } by {
    route_stays_together(bundles, sets, route.nodes, a, b)
  }
}
