// Lays a study's elements out as the rows of a power flow's case. Buses and islands count from 0.
import ./catalog { Catalog }
import ./elements {
  are_elements_of, counts, is_element_for, Element, Form, Impedance, Inventory, Line, Power, Shunt,
  Winding,
}
import ./fraction { Fraction }
import ./grid { Grid }
import ./harms/reading { a_stopped_machine_is_attached_to_nothing, is_stopped_machine }
import ./meaning { has_each_item }
import ./resolve
import ./study { Study }
import ./switching { Trial }
import ./topology
import ./verdict { Problem }

part harms/power_flow, proofs/power_flow

pub const base_mva = 100

pub table BusType | code: Int {
  plain           | 1
  source          | 2
  reference       | 3
  unsupplied      | 4
}

pub data Bus {
  island: Size,
  bus_type: BusType,
  kilovolts: Fraction,  // 0 if it isn't known
  loads: List<Power> = [],
  shunts: List<Shunt> = [],
  star_of: Text? = none,  // the transformer that it's inside
}

// Its output is positive if it's produced.
pub data Generator { id: Text, bus: Size, output: Power, is_external: Bool }

// Its values are per unit. A line has no ratio.
pub data Row { from: Size, to: Size, impedance: Impedance, charging: Fraction, ratio: Fraction? }

// A line or a transformer.
pub data Branch { id: Text, rows: List<Row> }

// The rows are incomplete unless it's clean.
pub data Case {
  buses: List<Bus>,
  generators: List<Generator>,
  branches: List<Branch>,
  left_out: List<Text>,
  problems: List<Problem>,  // including the study's
  trial: Trial,
}

pub fn Case.of(study: Study, inventory: Inventory) -> Case {
  claim if result.is_clean() { study.is_clean() and inventory.faults.is_empty() }
  claim result.trial == study.trial

  // Each element is in just the one place that its form calls for, and nothing else is there.
  claim has_loads(study, inventory.elements, result.buses)
  claim has_shunts(study, inventory.elements, result.buses)
  claim are_generators_of(study, inventory.elements, result.generators)
  claim if result.is_clean() {
    are_branches_of(study, inventory.elements, result.buses, result.branches)
  }

  claim are_left_out_of(inventory.elements, result.left_out)

  claim has_islands(study, result.buses)
  claim has_references(result.buses, result.generators)

  var buses = empty_buses(study)
  var problems = study.problems + inventory.faults.map(fault => Problem.input(fault))
  branches = lay_out_branches(edit buses, study, inventory.elements, edit problems)
  add_loads(edit buses, study, inventory.elements)
  add_shunts(edit buses, study, inventory.elements, edit problems)
  generators = inventory.elements.filter_map(element => to_generator(study, element))
  mark_sources(edit buses, generators, study.islands.count)
  left_out =
    inventory.elements.filter(element => element.form is :left_out).map(element => element.id)
  Case { buses, generators, branches, left_out, problems, trial: study.trial }
}

pub fn Case.is_clean(self) -> Bool { @problems.is_empty() }

// ## Buses

// A bus takes its circuit's voltage. If that has several, the study already has a problem.
fn empty_buses(study: Study) -> List<Bus> {
  claim result.size == study.buses.count and are_bare(result)
  claim has_islands(study, result)

  proof a_bus_is_in_one_island(study)
  voltages = study.circuits.members().map(points => {
    lowest = study.voltages.levels(points).first() else return Fraction.of(0)
    Fraction.of_decimal(lowest)
  })

  study.buses.members().map(points => {
    empty_bus(study, study.islands.of[points[0]], voltages[study.circuits.of[points[0]]])
  })
}

fn empty_bus(study: Study, island: Size, kilovolts: Fraction) -> Bus {
  Bus { island, bus_type: if study.is_supplied[island] { :plain } else { :unsupplied }, kilovolts }
}

fn Bus.has_voltage(self) -> Bool { @kilovolts.is_positive() }

fn add_loads(edit buses: List<Bus>, study: Study, elements: [Element]) {
  proved require every bus in buses { bus.loads.is_empty() }
  claim has_loads(study, elements, buses)
  claim buses.size == (old buses).size
    and every at, bus in buses { bus == Bus { ..(old buses)[at], loads: bus.loads } }

  for element in elements {
    if element.form is :load(point, power) { buses[study.buses.of[point]].loads.push(power) }
  }
}

fn add_shunts(
  edit buses: List<Bus>,
  study: Study,
  elements: [Element],
  edit problems: List<Problem>,
) {
  proved require every bus in buses { bus.shunts.is_empty() }
  claim has_shunts(study, elements, buses) and problems.size >= (old problems).size
  claim buses.size == (old buses).size
    and every at, bus in buses { bus == Bus { ..(old buses)[at], shunts: bus.shunts } }

  for element in elements {
    :shunt(shunt) = element.form else continue
    bus = study.buses.of[shunt.point]
    if not buses[bus].has_voltage() { problems.push(:no_voltage(element.id, bus)) }
    buses[bus].shunts.push(shunt)
  }
}

pub fn Bus.demand(self) -> Power {
  var p = Fraction.of(0), q = Fraction.of(0)
  for load in @loads {
    p = p.plus(load.p)
    q = q.plus(load.q)
  }

  Power { p, q }
}

// The Mvar that its shunts produce at its voltage.
pub fn Bus.shunt_power(self) -> Fraction {
  var total = Fraction.of(0)
  for shunt in @shunts {
    total =
      total.plus(shunt.susceptance_per_section.times(shunt.sections).times(@kilovolts.squared()))
  }

  total
}

// ## Generators

fn to_generator(study: Study, element: Element) -> Generator? {
  :source(source) = element.form else return none
  Generator {
    id: element.id,
    bus: study.buses.of[source.point],
    output: Power { p: source.power.p.negated(), q: source.power.q.negated() },
    is_external: source.is_external,
  }
}

fn mark_sources(edit buses: List<Bus>, generators: [Generator], island_count: Size) {
  proved require every bus in buses { bus.bus_type != :reference }
  claim has_references(buses, generators)
  claim differ_only_in_type(old buses, buses)

  var leaders = List<Size?>.filled(island_count, none)
  for at, generator in generators {
    invariant every island, leader in leaders {
      if leader is some(past) { past < at and is_in(old buses, generators[past].bus, island) }
    }

    invariant every past in generators[..at] {
      past.bus < buses.size
        and buses[past.bus].island < leaders.size
        and leaders[buses[past.bus].island] is not none
    }

    edit bus = buses[generator.bus]
    bus.bus_type = :source
    if leaders[bus.island] is some(leader) and not outranks(generator, generators[leader]) {
      continue
    }

    leaders[bus.island] = at
  }

  for done, leader in leaders {
    invariant every number, bus in buses {
      (bus.bus_type == :reference)
        == (bus.island < done and leaders[bus.island] is some(at) and generators[at].bus == number)
    }

    if leader is some(at) { buses[generators[at].bus].bus_type = :reference }
  }
}

// Whether it makes a better reference than a generator that has an earlier id.
fn outranks(later: Generator, earlier: Generator) -> Bool {
  not earlier.is_external and (later.is_external or later.output.p.exceeds(earlier.output.p))
}

// ## Branches

// Returns the branches, and adds the star buses that they need.
fn lay_out_branches(
  edit buses: List<Bus>,
  study: Study,
  elements: [Element],
  edit problems: List<Problem>,
) -> List<Branch> {
  proved require are_bare(buses)
  claim are_bare(buses) and starts_as(buses, old buses) and problems.size >= (old problems).size
  claim if problems.is_empty() { are_branches_of(study, elements, buses, result) }

  var branches = List<Branch>()
  for element in elements {
    if lay_out_branch(edit buses, study, element, edit problems) is some(branch) {
      branches.push(branch)
    }
  }

  branches
}

fn lay_out_branch(
  edit buses: List<Bus>,
  study: Study,
  element: Element,
  edit problems: List<Problem>,
) -> Branch? {
  proved require are_bare(buses)
  claim are_bare(buses) and starts_as(buses, old buses) and problems.size >= (old problems).size
  claim if problems.is_empty() { (result is not none) == is_branch(element) }
  claim if result is some(branch) { is_branch_for(study, buses, element, branch) }

  points: List<Size> = match element.form {
    :line(line) => [line.from, line.to]
    :transformer(windings) => windings.map(winding => winding.point)
    :load(_, _) | :source(_) | :shunt(_) | :left_out => return none
  }

  if points.first_where(point => not buses[study.buses.of[point]].has_voltage()) is some(point) {
    problems.push(:no_voltage(element.id, study.buses.of[point]))
    return none
  }

  rows: List<Row> = match element.form {
    :line(line) => [line_row(buses, study, line)]
    :transformer([first, second]) => [two_winding_row(buses, study, first, second)]
    :transformer(windings) => add_star(edit buses, study, element.id, windings)
    else => panic("only a line or a transformer has points")
  }

  problems.extend(rows.filter_map(row => row_problem(element.id, row)))
  Branch { id: element.id, rows }
}

fn row_problem(id: Str, row: Row) -> Problem? {
  if row.impedance.r.prints_as_zero() and row.impedance.x.prints_as_zero() {
    return :no_impedance(id, row.from)
  }

  // MATPOWER would take it for a line, whose ratio is 1.
  if row.ratio?.prints_as_zero() == true { :no_ratio(id, row.from) } else { none }
}

// An impedance of 1 per unit, at this voltage.
fn base_ohms(kilovolts: Fraction) -> Fraction { kilovolts.squared().over(Fraction.of(base_mva)) }

fn per_unit(ohms: Impedance, kilovolts: Fraction) -> Impedance {
  base = base_ohms(kilovolts)
  Impedance { r: ohms.r.over(base), x: ohms.x.over(base) }
}

fn line_row(buses: [Bus], study: Study, line: Line) -> Row {
  (from, to) = (study.buses.of[line.from], study.buses.of[line.to])
  kilovolts = buses[from].kilovolts
  Row {
    from,
    to,
    impedance: per_unit(line.impedance, kilovolts),
    charging: line.charging.times(base_ohms(kilovolts)),
    ratio: none,
  }
}

fn turns(winding: Winding, bus: Bus) -> Fraction { winding.rated_voltage.over(bus.kilovolts) }

fn two_winding_row(buses: [Bus], study: Study, first: Winding, second: Winding) -> Row {
  (from, to) = (study.buses.of[first.point], study.buses.of[second.point])
  (t1, t2) = (turns(first, buses[from]), turns(second, buses[to]))
  z1 = per_unit(first.impedance, first.rated_voltage)
  z2 = per_unit(second.impedance, second.rated_voltage)
  scale = t2.squared()
  impedance = Impedance { r: z1.r.plus(z2.r).times(scale), x: z1.x.plus(z2.x).times(scale) }
  Row { from, to, impedance, charging: Fraction.of(0), ratio: t1.over(t2) }
}

// Adds a star bus, and returns the rows that lead to it.
fn add_star(edit buses: List<Bus>, study: Study, id: Str, windings: [Winding]) -> List<Row> {
  star = buses.size
  rows = windings.map(winding => {
    from = study.buses.of[winding.point]
    impedance = per_unit(winding.impedance, winding.rated_voltage)
    Row { from, to: star, impedance, charging: Fraction.of(0), ratio: turns(winding, buses[from]) }
  })

  island = study.islands.of[windings[0].point]
  buses.push(Bus { ..empty_bus(study, island, windings[0].rated_voltage), star_of: id })
  rows
}

// ## The terms of the claims

spec fn is_on_bus(study: Study, point: Size, bus: Int) -> Bool {
  point < study.buses.of.size and study.buses.of[point] == bus
}

spec fn has_loads(study: Study, elements: [Element], buses: [Bus]) -> Bool {
  every at, bus in buses {
    bus.loads == elements.filter_map(element => {
      if element.form is :load(point, power) and is_on_bus(study, point, at) { power } else { none }
    })
  }
}

spec fn has_shunts(study: Study, elements: [Element], buses: [Bus]) -> Bool {
  every at, bus in buses {
    bus.shunts == elements.filter_map(element => {
      if element.form is :shunt(shunt) and is_on_bus(study, shunt.point, at) { shunt } else { none }
    })
  }
}

spec fn is_generator_for(study: Study, element: Element, generator: Generator) -> Bool {
  element.form is :source(source)
    and generator.id == element.id
    and is_on_bus(study, source.point, generator.bus)
    and generator.output.p == source.power.p.negated()
    and generator.output.q == source.power.q.negated()
}

spec fn are_generators_of(study: Study, elements: [Element], generators: [Generator]) -> Bool {
  sources = elements.filter(element => element.form is :source(_))
  generators.size == sources.size
    and every at, source in sources { is_generator_for(study, source, generators[at]) }
}

spec fn is_branch(element: Element) -> Bool { element.form is :line(_) | :transformer(_) }

spec fn is_one_row(study: Study, rows: [Row], from: Size, to: Size) -> Bool {
  rows.size == 1 and is_on_bus(study, from, rows[0].from) and is_on_bus(study, to, rows[0].to)
}

spec fn is_branch_for(study: Study, buses: [Bus], element: Element, branch: Branch) -> Bool {
  branch.id == element.id and match element.form {
    :line(line) => is_one_row(study, branch.rows, line.from, line.to)
    :transformer(windings) => if windings.size == 2 {
      is_one_row(study, branch.rows, windings[0].point, windings[1].point)
    } else {
      branch.rows.size == windings.size and every at, row in branch.rows {
        is_on_bus(study, windings[at].point, row.from)
          and row.to == branch.rows[0].to
          and row.to < buses.size
          and buses[row.to].star_of == element.id
      }
    }
    else => false
  }
}

spec fn are_branches_of(
  study: Study,
  elements: [Element],
  buses: [Bus],
  branches: [Branch],
) -> Bool {
  wanted = elements.filter(element => is_branch(element))
  branches.size == wanted.size
    and every at, element in wanted { is_branch_for(study, buses, element, branches[at]) }
}

spec fn are_left_out_of(elements: [Element], ids: [Text]) -> Bool {
  wanted = elements.filter(element => element.form is :left_out)
  ids.size == wanted.size and every at, element in wanted { ids[at] == element.id }
}

spec fn is_in(buses: [Bus], bus: Size, island: Int) -> Bool {
  bus < buses.size and buses[bus].island == island
}

spec fn has_islands(study: Study, buses: [Bus]) -> Bool {
  every point, island in study.islands.of { is_in(buses, study.buses.of[point], island) }
}

spec fn has_reference(buses: [Bus], island: Int) -> Bool {
  any bus in buses { bus.bus_type == :reference and bus.island == island }
}

spec fn has_no_second_reference(buses: [Bus]) -> Bool {
  every a, first in buses {
    every b, second in buses {
      if first.bus_type == :reference
          and second.bus_type == :reference
          and first.island == second.island {
        a == b
      }
    }
  }
}

// Each island that has a generator has one reference bus, and there's a generator on it.
spec fn has_references(buses: [Bus], generators: [Generator]) -> Bool {
  has_no_second_reference(buses)
    and (every generator in generators {
      generator.bus < buses.size and has_reference(buses, buses[generator.bus].island)
    })
    and every at, bus in buses {
      if bus.bus_type == :reference {
        any generator in generators { generator.bus == at }
      }
    }
}
