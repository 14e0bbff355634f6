part of topology

proof fn routes_agree(grid: Grid, reach: Reach, bundles: [List<Size>]) {
  require every a: Size {
    every b: Size {
      groups.share_a_bundle(bundles, a, b) == are_adjacent(grid, reach, a, b)
    }
  }

  claim every a: Size {
    every b: Size {
      groups.are_connected(bundles, a, b) == are_connected(grid, reach, a, b)
    }
  }
}
