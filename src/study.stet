// Everything that's worked out from a model. The claims here are the rules in NOTES.md.
import ./catalog { Catalog, Value }
import ./dangling { Dangling }
import ./grid { Equipment, Grid, Kilovolts }
import ./groups { Groups }
import ./meaning { has_both_ends, is_given, is_given_at, is_machine }
import ./resolve { Model }
import ./switching { Trial }
import ./topology { are_connected }
import ./verdict { Problem, has_every_position, have_one_voltage }
import ./voltages { Voltages, counts_at }

pub type Study {
  pub readonly grid: Grid,
  pub readonly buses: Groups,
  pub readonly voltages: Voltages,
  pub readonly branches: List<Equipment>,  // the lines and transformers
  pub readonly islands: Groups,
  pub readonly is_supplied: List<Bool>,  // for each island
  pub readonly dangling: List<Dangling>,
  pub readonly problems: List<Problem>,
  pub readonly trial: Trial,
}
  // Two points share a bus exactly when closed switches or boundary joins connect them.
  claim topology.is_grouped_by(@grid, :bus, @buses)
  // A point has its container's voltage, and that of any equipment whose terminal names it.
  claim @voltages.are_those_of(@grid)
  // Every line and transformer keeps its row, even if closed switches bypass it.
  claim every item in @grid.equipment { @branches.has(item) == (item.role is :line | :transformer) }
  // An island is what conducts, and it's supplied exactly when a source reaches its points.
  claim topology.is_grouped_by(@grid, :island, @islands)
  claim @is_supplied.size == @islands.count and every point, island in @islands.of {
    @is_supplied[island] == topology.is_supplied(@grid, point)
  }

pub fn Study.of(take model: Model) -> Study {
  claim result.grid == old model.grid and result.trial == old model.trial

  // The verdict is clean in just this case, so a sound model is never refused either.
  claim result.is_clean()
    == ((old model).faults.is_empty()
      and not result.grid.points.is_empty()
      and has_every_position(result.grid)
      and connects_only_equal_voltages(result.grid, result.voltages)
      and keeps_voltage_along_lines(result.grid, result.voltages))

  buses = topology.group_points(model.grid, :bus)
  voltages = Voltages.of(model.grid)
  branches = model.grid.equipment.filter(item => item.role is :line | :transformer)
  islands = topology.group_points(model.grid, :island)
  is_supplied = topology.find_supplied(model.grid, islands)
  loose_ends = dangling.find(model.grid)
  circuits = topology.group_points(model.grid, :circuit)
  problems = verdict.find_problems(model, voltages, buses, circuits)
  Study {
    grid: model.grid,
    buses,
    voltages,
    branches,
    islands,
    is_supplied,
    dangling: loose_ends,
    problems,
    trial: model.trial,
  }
}

pub fn Study.is_clean(self) -> Bool { @problems.is_empty() }

spec fn connects_only_equal_voltages(grid: Grid, voltages: Voltages) -> Bool {
  every a in 0..grid.points.size {
    every b in 0..grid.points.size {
      if are_connected(grid, :bus, a, b) { have_one_voltage(voltages, a, b) }
    }
  }
}

spec fn keeps_voltage_along_lines(grid: Grid, voltages: Voltages) -> Bool {
  every a in 0..grid.points.size {
    every b in 0..grid.points.size {
      if are_connected(grid, :circuit, a, b) { voltages.agree(a, b) }
    }
  }
}

// The harm: a point that was isolated by opening every switch around it is shown as part of a bus.
pub proof fn an_isolated_point_is_alone(study: Study, point: Size, other: Size) {
  require point < study.grid.points.size, other < study.grid.points.size, point != other
  require every join in study.grid.joins { not join.points.has(point) }
  require every item in study.grid.equipment {
    if item.is_at(point) { item.role != :switch(:closed) }
  }

  claim study.buses.of[point] != study.buses.of[other]
}

// The harm: one file says that a switch is open, or that equipment is out of service, and the study
// has it conducting anyway, because of what another file says or where the value was put. Only
// `--close` may overrule a position, and nothing may overrule an outage.
pub proof fn what_any_file_opens_never_conducts(
  files: Catalog,
  trial: Trial,
  id: Text,
  value: Value,
) {
  require files.holds(id, value)
  require (value.property == :open and value.text == "true" and trial.positions.get(id) != :closed)
    or (value.property is :in_service | :connected and value.text == "false")

  claim if resolve.resolve(files, trial) returns model {
    every item in model.grid.equipment {
      if item.id == id and topology.may_cross(:island, item.role) {
        every at: Size { not item.is_at(at) }
      }
    }
  }
}

// Some file says that the machine is out of service, or that a unit which any file gives it is.
pub spec fn is_stopped_machine(files: Catalog, id: Text) -> Bool {
  files.objects.get(id) is some(machine)
    and is_machine(machine)
    and any other, object in files.objects {
      (other == id
          or any link in machine.values { link.property == :unit and link.text == "#{other}" })
        and any flag in object.values {
          flag.property == :in_service and (flag.text == "false" or flag.text == "0")
        }
    }
}

// The harm: an island counts as supplied because of a machine that can't run. Only a source that's
// attached to a point supplies it.
pub proof fn a_stopped_machine_is_attached_to_nothing(files: Catalog, trial: Trial, id: Text) {
  require is_stopped_machine(files, id)

  claim if resolve.resolve(files, trial) returns model {
    every item in model.grid.equipment {
      if item.id == id {
        every at: Size { not item.is_at(at) }
      }
    }
  }
}

// The harm: a source that can't be a motor or a condenser is taken for one, so its island looks
// unsupplied, or else a mode that was meant for some machine is lost without a word.
pub proof fn only_a_machine_has_a_mode(files: Catalog, trial: Trial, id: Text) {
  require files.objects.get(id) is some(object) and object.class != "SynchronousMachine"

  claim if resolve.resolve(files, trial) returns model {
    (every item in model.grid.equipment {
      if item.id == id and files.objects[id].kind == :source { item.role == :source }
    }) and if is_given(files.objects[id], :operating_mode) { not model.faults.is_empty() }
  }
}

// The harm: a trial answers another question than the planner's, because a switch that they named
// has stayed where it was, or one that they didn't name has moved.
pub proof fn only_the_named_switches_move(files: Catalog, opened: [Text], closed: [Text]) {
  claim if Trial.of(files, opened, closed) returns trial
      and resolve.resolve(files, trial) returns tried
      and resolve.resolve(files) returns real {
    every item in tried.grid.equipment {
      if opened.has(item.id) {
        item.role == :switch(:open)
      } else if closed.has(item.id) {
        item.role == :switch(:closed)
      } else {
        every original in real.grid.equipment {
          if original.id == item.id and (original.role is :switch(_) or item.role is :switch(_)) {
            item.role == original.role
          }
        }
      }
    }
  }
}

// The harm: naming a switch hides that the files contradict each other about it.
pub proof fn a_disputed_position_is_never_clean(files: Catalog, trial: Trial, a: Value, b: Value) {
  require any _, object in files.objects { object.values.has(a) and object.values.has(b) }
  require a.property == :open and a.text == "true", b.property == :open and b.text == "false"

  claim if resolve.resolve(files, trial) returns model and Study.of(model) returns study {
    not study.is_clean()
  }
}

// The harm: planners trust a clean verdict, though nobody has said where some switch is.
pub proof fn a_clean_study_was_told_every_position(files: Catalog, trial: Trial) {
  claim if resolve.resolve(files, trial) returns model
      and Study.of(model) returns study
      and study.is_clean() {
    every id, object in files.objects {
      if object.kind == :switch and not trial.positions.has(id) {
        any value in object.values { value.property == :open and value.notation == :literal }
      }
    }
  }
}

// The harm: planners trust a clean verdict, though a closed switch has lost an end and split a bus.
pub proof fn a_clean_study_has_both_ends_of_each_closed_switch(
  files: Catalog,
  trial: Trial,
  id: Text,
  value: Value,
) {
  require files.objects.get(id) is some(object) and match trial.positions.get(id) {
    some(position) => object.kind == :switch and position == :closed
    none => object.values.has(value)
      and value.property == :open
      and (value.text == "false" or value.text == "0")
  }

  claim if resolve.resolve(files, trial) returns model
      and Study.of(model) returns study
      and study.is_clean() {
    has_both_ends(files.objects, id)
  }
}

// Every voltage that the files give at a point counts there.
proof fn given_voltages_count(files: Catalog, trial: Trial) {
  claim if resolve.resolve(files, trial) returns model {
    every at, point in model.grid.points {
      every voltage: Kilovolts {
        if is_given_at(files.objects, point.id, voltage) { counts_at(model.grid, at, voltage) }
      }
    }
  }
}

// The harm: planners trust a clean verdict, though the files give two voltages with no transformer
// or open connection between them.
pub proof fn a_clean_study_has_one_voltage_per_circuit(
  files: Catalog,
  trial: Trial,
  first: Kilovolts,
  second: Kilovolts,
) {
  claim if resolve.resolve(files, trial) returns model
      and Study.of(model) returns study
      and study.is_clean() {
    every a, here in study.grid.points {
      every b, there in study.grid.points {
        if are_connected(study.grid, :circuit, a, b)
            and is_given_at(files.objects, here.id, first)
            and is_given_at(files.objects, there.id, second) {
          first == second
        }
      }
    }
  }

  given_voltages_count(files, trial)
}
