// Proves that a study can't mislead a planner in these ways.
part of study

// The harm: a point that was isolated by opening every switch around it is shown as part of a bus.
pub proof fn an_isolated_point_is_alone(study: Study, point: Size, other: Size) {
  require point < study.grid.points.size, other < study.grid.points.size, point != other
  require every join in study.grid.joins { not join.points.has(point) }
  require every item in study.grid.equipment {
    if item.is_at(point) { item.role != :switch(:closed) }
  }

  claim study.buses.of[point] != study.buses.of[other]
}

// The harm: naming a switch hides that the files contradict each other about it.
pub proof fn a_disputed_position_is_never_clean(files: Catalog, trial: Trial, a: Value, b: Value) {
  require any _, object in files.objects { object.values.has(a) and object.values.has(b) }
  require a.property == :open and a.text == "true", b.property == :open and b.text == "false"

  claim if resolve.resolve(files, trial) returns model and Study.of(model) returns study {
    not study.is_clean()
  }
}

// The harm: planners trust a clean verdict, though nobody has said where some switch is.
pub proof fn a_clean_study_was_told_every_position(files: Catalog, trial: Trial) {
  claim if resolve.resolve(files, trial) returns model
      and Study.of(model) returns study
      and study.is_clean() {
    every id, object in files.objects {
      if object.kind == :switch and not trial.positions.has(id) {
        any value in object.values { value.property == :open and value.notation == :literal }
      }
    }
  }
}

// The harm: planners trust a clean verdict, though a closed switch has lost an end and split a bus.
pub proof fn a_clean_study_has_both_ends_of_each_closed_switch(
  files: Catalog,
  trial: Trial,
  id: Text,
  value: Value,
) {
  require files.objects.get(id) is some(object) and match trial.positions.get(id) {
    some(position) => object.kind == :switch and position == :closed
    none => object.values.has(value)
      and value.property == :open
      and (value.text == "false" or value.text == "0")
  }

  claim if resolve.resolve(files, trial) returns model
      and Study.of(model) returns study
      and study.is_clean() {
    has_both_ends(files.objects, id)
  }
}

// The harm: planners trust a clean verdict, though the files give two voltages with no transformer
// or open connection between them.
pub proof fn a_clean_study_has_one_voltage_per_circuit(
  files: Catalog,
  trial: Trial,
  first: Kilovolts,
  second: Kilovolts,
) {
  claim if resolve.resolve(files, trial) returns model
      and Study.of(model) returns study
      and study.is_clean() {
    every a, here in study.grid.points {
      every b, there in study.grid.points {
        if are_connected(study.grid, :circuit, a, b)
            and is_given_at(files.objects, here.id, first)
            and is_given_at(files.objects, there.id, second) {
          first == second
        }
      }
    }
  }

  given_voltages_count(files, trial)
}
