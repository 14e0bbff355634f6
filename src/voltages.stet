// Finds the voltages that count at each point: its container's, and its equipment's.
import ./grid { Equipment, Grid, Kilovolts }

// A voltage, and the id of the point or the equipment that gives it.
pub data GivenVoltage { id: Text, voltage: Kilovolts }

pub data Voltages { at_point: List<List<GivenVoltage>> }

// Equipment's voltage counts even where it isn't attached.
spec fn gives(item: Equipment, point: Size, voltage: Kilovolts) -> Bool {
  item.voltage == voltage and item.names(point)
}

pub spec fn counts_at(grid: Grid, point: Size, voltage: Kilovolts) -> Bool {
  (point < grid.points.size and grid.points[point].voltage == voltage)
    or any item in grid.equipment { gives(item, point, voltage) }
}

pub spec fn Voltages.has(self, point: Size, voltage: Kilovolts) -> Bool {
  point < @at_point.size and any given in @at_point[point] { given.voltage == voltage }
}

pub spec fn Voltages.are_those_of(self, grid: Grid) -> Bool {
  @at_point.size == grid.points.size and every point in 0..grid.points.size {
    every voltage: Kilovolts { @has(point, voltage) == counts_at(grid, point, voltage) }
  }
}

// No voltage that counts at one differs from any at the other. They may be the same point.
pub spec fn Voltages.agree(self, a: Size, b: Size) -> Bool {
  every first: Kilovolts {
    every second: Kilovolts {
      if @has(a, first) and @has(b, second) { first == second }
    }
  }
}

pub spec fn Voltages.all_agree(self, points: [Size]) -> Bool {
  every a in points {
    every b in points { @agree(a, b) }
  }
}

pub spec fn Voltages.is_known(self, point: Size) -> Bool {
  point < @at_point.size and not @at_point[point].is_empty()
}

pub fn Voltages.of(grid: Grid) -> Voltages {
  claim result.are_those_of(grid)

  at_point = grid.points.map(point => {
    if point.voltage is some(voltage) {
      [GivenVoltage { id: point.id, voltage }]
    } else {
      List<GivenVoltage>()
    }
  })

  var found = Voltages { at_point }
  for item in grid.equipment { found.add(item) }

  found
}

fn Voltages.add(edit self, item: Equipment) {
  claim @at_point.size == old @at_point.size
  claim every point in 0..@at_point.size {
    every voltage: Kilovolts {
      @has(point, voltage) == ((old self).has(point, voltage) or gives(item, point, voltage))
    }
  }

  own = item.voltage else return
  for done, end in item.ends {
    invariant every point in 0..@at_point.size {
      every voltage: Kilovolts {
        is_named = any past in item.ends[..done] { past.link.named_point() == point }
        @has(point, voltage) == ((old self).has(point, voltage) or (voltage == own and is_named))
      }
    }

    point = end.link.named_point() else continue
    @at_point[point].push(GivenVoltage { id: item.id, voltage: own })
  }
}

// Each voltage that counts at any of these points, lowest first.
pub fn Voltages.levels(self, points: [Size]) -> List<Kilovolts> {
  require every point in points { point < @at_point.size }
  claim every voltage: Kilovolts {
    result.has(voltage) == any point in points { @has(point, voltage) }
  }

  claim every at in 1..result.size { result[at - 1] < result[at] }
  claim (result.size <= 1) == @all_agree(points)

  var found = points.flat_map(point => @at_point[point].map(given => given.voltage)).sorted()
  found.dedup()
  found
}
