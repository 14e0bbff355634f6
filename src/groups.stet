// Finds connected groups. Nodes are numbers, and a bundle is a list of nodes that are connected to
// each other.
import graph

part proofs/groups

pub data Groups {
  count: Size,
  of: List<Size>,  // each node's group
} where every group in of { group < count }

// Each group's nodes, in order.
pub fn Groups.members(self) -> List<List<Size>> {
  claim result.size == @count
  claim every group, nodes in result {
    every node in nodes { node < @of.size and @of[node] == group }
  }

  claim every node, group in @of { result[group].has(node) }

  var members = List.filled(@count, List<Size>())
  for node, group in @of { members[group].push(node) }

  members
}

// The groups that these nodes are in, each once.
pub fn Groups.holding(self, nodes: [Size]) -> List<Size> {
  require every node in nodes { node < @of.size }
  claim every group in result {
    any node in nodes { @of[node] == group }
  }

  claim every node in nodes { result.has(@of[node]) }

  var found = nodes.map(node => @of[node]).sorted()
  found.dedup()
  found
}

pub spec fn share_a_bundle(bundles: [List<Size>], a: Size, b: Size) -> Bool {
  any bundle in bundles { bundle.has(a) and bundle.has(b) }
}

pub spec data Route { nodes: List<Size> }

// Whether `nodes` goes from one node to another, with each step inside a bundle.
pub spec fn leads(bundles: [List<Size>], nodes: [Size], from: Size, to: Size) -> Bool {
  nodes.size > 0
    and nodes[0] == from
    and nodes[nodes.size - 1] == to
    and every i in 1..nodes.size { share_a_bundle(bundles, nodes[i - 1], nodes[i]) }
}

pub spec fn are_connected(bundles: [List<Size>], a: Size, b: Size) -> Bool {
  any route: Route { leads(bundles, route.nodes, a, b) }
}

spec fn are_below(bundles: [List<Size>], node_count: Int) -> Bool {
  every bundle in bundles {
    every node in bundle { node < node_count }
  }
}

// Groups are numbered in the order of their lowest nodes.
pub fn find(node_count: Size, bundles: [List<Size>]) -> Groups {
  proved require are_below(bundles, node_count)
  claim result.of.size == node_count
  claim every a in 0..node_count {
    every b in 0..node_count {
      (result.of[a] == result.of[b]) == are_connected(bundles, a, b)
    }
  }

  var sets = graph.UnionFind.new()
  proof starts_apart(bundles, sets, node_count)
  for done, bundle in bundles {
    for at, node in bundle {
      // No set is ever too large, and the bundles that are done are each inside one.
      invariant joins_only_connected(bundles, sets, node_count)
      invariant every earlier in bundles[..done] { is_together(earlier, sets) }
      invariant is_together(bundle[..at], sets)

      spec before = sets
      _ = sets.union(bundle[0], node)
      proof merge_is_justified(bundles, before, sets, node_count, bundle[0], node)
    }
  }

  proof connected_are_together(bundles, sets, node_count)
  renumber(sets.labels(node_count))
}

fn renumber(labels: [Size]) -> Groups {
  claim result.of.size == labels.size
  claim every a in 0..labels.size {
    every b in 0..labels.size { (result.of[a] == result.of[b]) == (labels[a] == labels[b]) }
  }

  var numbers = Map<Size, Size>(), of = List<Size>()
  for at, label in labels {
    invariant of.size == at
    invariant every node in 0..at { numbers.get(labels[node]) == of[node] }
    invariant every _, number in numbers { number < numbers.size }
    invariant every a, m in numbers {
      every b, n in numbers { (a == b) == (m == n) }
    }

    next = numbers.size
    of.push(numbers.get_or_insert(label, next))
  }

  Groups { count: numbers.size, of }
}
