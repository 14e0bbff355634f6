// Everything that's worked out from a model. The claims here restate the rules in NOTES.md, and
// those in harms/study.stet say what must never come of them.
import ./catalog { Catalog, Value }
import ./dangling { Dangling }
import ./grid { Equipment, Grid, Kilovolts }
import ./groups { Groups }
import ./harms/reading { given_voltages_count }
import ./meaning { has_both_ends, is_given_at }
import ./resolve { Model }
import ./switching { Trial }
import ./topology { are_connected }
import ./verdict { Problem, has_every_position, have_one_voltage }
import ./voltages { Voltages }

part harms/study

pub type Study {
  pub readonly grid: Grid,
  pub readonly buses: Groups,
  pub readonly voltages: Voltages,
  pub readonly branches: List<Equipment>,  // the lines and transformers
  pub readonly circuits: Groups,
  pub readonly islands: Groups,
  pub readonly is_supplied: List<Bool>,  // for each island
  pub readonly dangling: List<Dangling>,
  pub readonly problems: List<Problem>,
  pub readonly trial: Trial,
}
  // Two points share a bus exactly when closed switches or boundary joins connect them.
  claim topology.is_grouped_by(@grid, :bus, @buses)
  // A point has its container's voltage, and that of any equipment whose terminal names it.
  claim @voltages.are_those_of(@grid)
  // Every line and transformer keeps its row, even if closed switches bypass it.
  claim every item in @grid.equipment { @branches.has(item) == (item.role is :line | :transformer) }
  // A circuit extends through closed switches, joins and lines.
  claim topology.is_grouped_by(@grid, :circuit, @circuits)
  // An island is what conducts, and it's supplied exactly when a source reaches its points.
  claim topology.is_grouped_by(@grid, :island, @islands)
  claim @is_supplied.size == @islands.count and every point, island in @islands.of {
    @is_supplied[island] == topology.is_supplied(@grid, point)
  }

pub fn Study.of(take model: Model) -> Study {
  claim result.grid == old model.grid and result.trial == old model.trial

  // The verdict is clean in just this case, so a sound model is never refused either.
  claim result.is_clean()
    == ((old model).faults.is_empty()
      and not result.grid.points.is_empty()
      and has_every_position(result.grid)
      and connects_only_equal_voltages(result.grid, result.voltages)
      and keeps_voltage_along_lines(result.grid, result.voltages))

  buses = topology.group_points(model.grid, :bus)
  voltages = Voltages.of(model.grid)
  branches = model.grid.equipment.filter(item => item.role is :line | :transformer)
  circuits = topology.group_points(model.grid, :circuit)
  islands = topology.group_points(model.grid, :island)
  is_supplied = topology.find_supplied(model.grid, islands)
  loose_ends = dangling.find(model.grid)
  problems = verdict.find_problems(model, voltages, buses, circuits)
  Study {
    grid: model.grid,
    buses,
    voltages,
    branches,
    circuits,
    islands,
    is_supplied,
    dangling: loose_ends,
    problems,
    trial: model.trial,
  }
}

pub fn Study.is_clean(self) -> Bool { @problems.is_empty() }

spec fn connects_only_equal_voltages(grid: Grid, voltages: Voltages) -> Bool {
  every a in 0..grid.points.size {
    every b in 0..grid.points.size {
      if are_connected(grid, :bus, a, b) { have_one_voltage(voltages, a, b) }
    }
  }
}

spec fn keeps_voltage_along_lines(grid: Grid, voltages: Voltages) -> Bool {
  every a in 0..grid.points.size {
    every b in 0..grid.points.size {
      if are_connected(grid, :circuit, a, b) { voltages.agree(a, b) }
    }
  }
}
