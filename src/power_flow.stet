// Lays a study's elements out as the rows of a power flow's case. Buses and islands count from 0.
import ./elements { Element, Form, Impedance, Inventory, Line, Power, Shunt, Winding }
import ./fraction { Fraction }
import ./study { Study }
import ./topology
import ./verdict { Problem }

pub const base_mva = 100

pub table BusType | code: Int {
  plain           | 1
  source          | 2
  reference       | 3
  unsupplied      | 4
}

pub data Bus {
  island: Size,
  bus_type: BusType,
  kilovolts: Fraction,  // 0 if it isn't known
  loads: List<Power> = [],
  shunts: List<Shunt> = [],
  star_of: Text? = none,  // the transformer that it's inside
}

// Its output is positive if it's produced.
pub data Generator { id: Text, bus: Size, output: Power, is_external: Bool }

// Its values are per unit. A line has no ratio.
pub data Row { from: Size, to: Size, impedance: Impedance, charging: Fraction, ratio: Fraction? }

// A line or a transformer.
pub data Branch { id: Text, rows: List<Row> }

// The rows are incomplete unless it's clean.
pub data Case {
  buses: List<Bus>,
  generators: List<Generator>,
  branches: List<Branch>,
  left_out: List<Text>,
  problems: List<Problem>,  // including the study's
}

pub fn Case.of(study: Study, inventory: Inventory) -> Case {
  var buses = empty_buses(study)
  var problems = study.problems + inventory.faults.map(fault => Problem.input(fault))
  add_loads(edit buses, study, inventory.elements)
  add_shunts(edit buses, study, inventory.elements, edit problems)
  branches = find_branches(edit buses, study, inventory.elements, edit problems)
  generators = inventory.elements.filter_map(element => to_generator(study, element))
  mark_sources(edit buses, generators, study.islands.count)
  left_out =
    inventory.elements.filter(element => element.form is :left_out).map(element => element.id)
  Case { buses, generators, branches, left_out, problems }
}

pub fn Case.is_clean(self) -> Bool { @problems.is_empty() }

// ## Buses

// A bus takes its circuit's voltage. If that has several, the study already has a problem.
fn empty_buses(study: Study) -> List<Bus> {
  circuits = topology.group_points(study.grid, :circuit)
  voltages = circuits.members().map(points => {
    lowest = study.voltages.levels(points).first() else return Fraction.of(0)
    Fraction.of_decimal(lowest)
  })

  study.buses.members().map(points => {
    empty_bus(study, study.islands.of[points[0]], voltages[circuits.of[points[0]]])
  })
}

fn empty_bus(study: Study, island: Size, kilovolts: Fraction) -> Bus {
  Bus { island, bus_type: if study.is_supplied[island] { :plain } else { :unsupplied }, kilovolts }
}

fn Bus.has_voltage(self) -> Bool { @kilovolts.is_positive() }

fn add_loads(edit buses: List<Bus>, study: Study, elements: [Element]) {
  for element in elements {
    if element.form is :load(point, power) { buses[study.buses.of[point]].loads.push(power) }
  }
}

fn add_shunts(
  edit buses: List<Bus>,
  study: Study,
  elements: [Element],
  edit problems: List<Problem>,
) {
  for element in elements {
    :shunt(shunt) = element.form else continue
    bus = study.buses.of[shunt.point]
    if not buses[bus].has_voltage() { problems.push(:no_voltage(element.id, bus)) }
    buses[bus].shunts.push(shunt)
  }
}

pub fn Bus.demand(self) -> Power {
  var p = Fraction.of(0), q = Fraction.of(0)
  for load in @loads {
    p = p.plus(load.p)
    q = q.plus(load.q)
  }

  Power { p, q }
}

// The Mvar that its shunts produce at its voltage.
pub fn Bus.shunt_power(self) -> Fraction {
  var total = Fraction.of(0)
  for shunt in @shunts {
    total =
      total.plus(shunt.susceptance_per_section.times(shunt.sections).times(@kilovolts.squared()))
  }

  total
}

// ## Generators

fn to_generator(study: Study, element: Element) -> Generator? {
  :source(source) = element.form else return none
  Generator {
    id: element.id,
    bus: study.buses.of[source.point],
    output: Power { p: source.power.p.negated(), q: source.power.q.negated() },
    is_external: source.is_external,
  }
}

fn mark_sources(edit buses: List<Bus>, generators: [Generator], island_count: Size) {
  var leaders = List<Size?>.filled(island_count, none)
  for at, generator in generators {
    edit bus = buses[generator.bus]
    bus.bus_type = :source
    if leaders[bus.island] is some(leader) and not outranks(generator, generators[leader]) {
      continue
    }

    leaders[bus.island] = at
  }

  for leader in leaders {
    if leader is some(at) { buses[generators[at].bus].bus_type = :reference }
  }
}

// Whether it makes a better reference than a generator that has an earlier id.
fn outranks(later: Generator, earlier: Generator) -> Bool {
  not earlier.is_external and (later.is_external or later.output.p.exceeds(earlier.output.p))
}

// ## Branches

// It adds their star buses.
fn find_branches(
  edit buses: List<Bus>,
  study: Study,
  elements: [Element],
  edit problems: List<Problem>,
) -> List<Branch> {
  var branches = List<Branch>()
  for element in elements {
    if find_branch(edit buses, study, element, edit problems) is some(branch) {
      branches.push(branch)
    }
  }

  branches
}

fn find_branch(
  edit buses: List<Bus>,
  study: Study,
  element: Element,
  edit problems: List<Problem>,
) -> Branch? {
  points: List<Size> = match element.form {
    :line(line) => [line.from, line.to]
    :transformer(windings) => windings.map(winding => winding.point)
    :load(_, _) | :source(_) | :shunt(_) | :left_out => return none
  }

  if points.first_where(point => not buses[study.buses.of[point]].has_voltage()) is some(point) {
    problems.push(:no_voltage(element.id, study.buses.of[point]))
    return none
  }

  rows: List<Row> = match element.form {
    :line(line) => [line_row(buses, study, line)]
    :transformer([first, second]) => [two_winding_row(buses, study, first, second)]
    :transformer(windings) => add_star(edit buses, study, element.id, windings)
    else => panic("only a line or a transformer has points")
  }

  problems.extend(rows.filter_map(row => row_problem(element.id, row)))
  Branch { id: element.id, rows }
}

fn row_problem(id: Str, row: Row) -> Problem? {
  if row.impedance.r.prints_as_zero() and row.impedance.x.prints_as_zero() {
    return :no_impedance(id, row.from)
  }

  // MATPOWER would take it for a line, whose ratio is 1.
  if row.ratio?.prints_as_zero() == true { :no_ratio(id, row.from) } else { none }
}

// An impedance of 1 per unit, at this voltage.
fn base_ohms(kilovolts: Fraction) -> Fraction { kilovolts.squared().over(Fraction.of(base_mva)) }

fn per_unit(ohms: Impedance, kilovolts: Fraction) -> Impedance {
  base = base_ohms(kilovolts)
  Impedance { r: ohms.r.over(base), x: ohms.x.over(base) }
}

fn line_row(buses: [Bus], study: Study, line: Line) -> Row {
  (from, to) = (study.buses.of[line.from], study.buses.of[line.to])
  kilovolts = buses[from].kilovolts
  Row {
    from,
    to,
    impedance: per_unit(line.impedance, kilovolts),
    charging: line.charging.times(base_ohms(kilovolts)),
    ratio: none,
  }
}

fn turns(winding: Winding, bus: Bus) -> Fraction { winding.rated_voltage.over(bus.kilovolts) }

fn two_winding_row(buses: [Bus], study: Study, first: Winding, second: Winding) -> Row {
  (from, to) = (study.buses.of[first.point], study.buses.of[second.point])
  (t1, t2) = (turns(first, buses[from]), turns(second, buses[to]))
  z1 = per_unit(first.impedance, first.rated_voltage)
  z2 = per_unit(second.impedance, second.rated_voltage)
  scale = t2.squared()
  impedance = Impedance { r: z1.r.plus(z2.r).times(scale), x: z1.x.plus(z2.x).times(scale) }
  Row { from, to, impedance, charging: Fraction.of(0), ratio: t1.over(t2) }
}

// Adds a star bus, and returns the rows that lead to it.
fn add_star(edit buses: List<Bus>, study: Study, id: Str, windings: [Winding]) -> List<Row> {
  star = buses.size
  rows = windings.map(winding => {
    from = study.buses.of[winding.point]
    impedance = per_unit(winding.impedance, winding.rated_voltage)
    Row { from, to: star, impedance, charging: Fraction.of(0), ratio: turns(winding, buses[from]) }
  })

  island = study.islands.of[windings[0].point]
  buses.push(Bus { ..empty_bus(study, island, windings[0].rated_voltage), star_of: id })
  rows
}
