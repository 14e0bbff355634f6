// Proves that a case can't mislead a planner in these ways.
part of power_flow

// The harm: a power flow is given a supplied island with no reference bus or with two, or is told
// that an island which no source reaches has one.
pub proof fn each_supplied_island_has_one_reference(files: Catalog, trial: Trial) {
  claim if resolve.resolve(files, trial) returns model
      and Inventory.of(files, model.grid) returns inventory
      and Study.of(model) returns study
      and Case.of(study, inventory) returns case
      and case.is_clean() {
    has_no_second_reference(case.buses)
      and (every point, island in study.islands.of {
        has_reference(case.buses, island) == topology.is_supplied(study.grid, point)
      })
      and every at, bus in case.buses {
        if bus.bus_type == :reference { study.buses.of.has(at) }
      }
  }

  if resolve.resolve(files, trial) returns model
      and Inventory.of(files, model.grid) returns inventory
      and Study.of(model) returns study
      and Case.of(study, inventory) returns case
      and case.is_clean() {
    sources_are_elements(files, trial, model.grid, inventory.elements)
    sources_are_generators(study, inventory.elements, case.generators)
    references_follow_supply(study, case.buses, case.generators)
  }
}

// The harm: a power flow counts on what a machine produces or consumes, though it can't run.
pub proof fn a_stopped_machine_is_left_out(files: Catalog, trial: Trial, id: Text) {
  require is_stopped_machine(files, id)

  claim if resolve.resolve(files, trial) returns model
      and Inventory.of(files, model.grid) returns inventory
      and inventory.faults.is_empty() {
    every element in inventory.elements {
      if element.id == id { element.form is :left_out }
    }
  }

  a_stopped_machine_is_attached_to_nothing(files, trial, id)
  if resolve.resolve(files, trial) returns model
      and Inventory.of(files, model.grid) returns inventory
      and inventory.faults.is_empty() {
    an_unattached_source_is_left_out(files, model.grid, inventory.elements, id)
  }
}
