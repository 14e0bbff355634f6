// The terms in which the steps of `Case.of` say what they leave alone.
part of power_flow

// No element has been put on them yet.
spec fn are_bare(buses: [Bus]) -> Bool {
  every bus in buses {
    bus.bus_type != :reference and bus.loads.is_empty() and bus.shunts.is_empty()
  }
}

spec fn starts_as(later: [Bus], earlier: [Bus]) -> Bool {
  later.size >= earlier.size and every at, bus in earlier { later[at] == bus }
}

spec fn differ_only_in_type(earlier: [Bus], later: [Bus]) -> Bool {
  later.size == earlier.size
    and every at, bus in later { bus == Bus { ..earlier[at], bus_type: bus.bus_type } }
}

proof fn a_bus_is_in_one_island(study: Study) {
  claim every a, bus in study.buses.of {
    every b, other in study.buses.of {
      if bus == other { study.islands.of[a] == study.islands.of[b] }
    }
  }
}

spec fn feeds(grid: Grid, point: Size) -> Bool {
  any item in grid.equipment { item.role == :source and item.is_at(point) }
}

spec fn has_source_at(elements: [Element], point: Size) -> Bool {
  any element in elements { element.form is :source(source) and source.point == point }
}

proof fn sources_are_elements(files: Catalog, trial: Trial, grid: Grid, elements: [Element]) {
  require has_each_item(trial, files.objects, grid.equipment)
  require are_elements_of(files.objects, grid.equipment, elements)
  claim every point: Size { has_source_at(elements, point) == feeds(grid, point) }
}

spec fn have_each_feed(study: Study, generators: [Generator]) -> Bool {
  (every generator in generators {
    any point, bus in study.buses.of { bus == generator.bus and feeds(study.grid, point) }
  })
    and every point, bus in study.buses.of {
      if feeds(study.grid, point) {
        any generator in generators { generator.bus == bus }
      }
    }
}

proof fn sources_are_generators(study: Study, elements: [Element], generators: [Generator]) {
  require every point: Size { has_source_at(elements, point) == feeds(study.grid, point) }
  require are_generators_of(study, elements, generators)
  claim have_each_feed(study, generators)
}

proof fn references_follow_supply(study: Study, buses: [Bus], generators: [Generator]) {
  require have_each_feed(study, generators),
    has_islands(study, buses),
    has_references(buses, generators)
  claim every point, island in study.islands.of {
    has_reference(buses, island) == topology.is_supplied(study.grid, point)
  }

  claim every at, bus in buses {
    if bus.bus_type == :reference { study.buses.of.has(at) }
  }
}

proof fn an_unattached_source_is_left_out(
  files: Catalog,
  grid: Grid,
  elements: [Element],
  id: Text,
) {
  require are_elements_of(files.objects, grid.equipment, elements)
  require files.objects.get(id)?.kind == :source
  require every item in grid.equipment {
    if item.id == id {
      every at: Size { not item.is_at(at) }
    }
  }

  claim every element in elements {
    if element.id == id { element.form is :left_out }
  }

  prove every item in grid.equipment {
    if item.id == id { item.attached_points().is_empty() }
  }
}
