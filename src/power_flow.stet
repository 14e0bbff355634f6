// Lays a study's elements out as the rows of a power flow's case. Buses and islands count from 0.
import ./elements { Element, Inventory, Power, Shunt }
import ./fraction { Fraction }
import ./study { Study }
import ./topology
import ./verdict { Problem }

pub table BusType | code: Int {
  plain           | 1
  source          | 2
  reference       | 3
  unsupplied      | 4
}

pub data Bus {
  island: Size,
  bus_type: BusType,
  kilovolts: Fraction,  // 0 if it isn't known
  loads: List<Power> = [],
  shunts: List<Shunt> = [],
}

// Its output is positive if it's produced.
pub data Generator { id: Text, bus: Size, output: Power, is_external: Bool }

// The rows are incomplete unless it's clean.
pub data Case {
  buses: List<Bus>,
  generators: List<Generator>,
  left_out: List<Text>,
  problems: List<Problem>,  // including the study's
}

pub fn Case.of(study: Study, inventory: Inventory) -> Case {
  var buses = empty_buses(study)
  var problems = study.problems + inventory.faults.map(fault => Problem.input(fault))
  add_loads(edit buses, study, inventory.elements)
  add_shunts(edit buses, study, inventory.elements, edit problems)
  generators = inventory.elements.filter_map(element => to_generator(study, element))
  mark_sources(edit buses, generators, study.islands.count)
  left_out =
    inventory.elements.filter(element => element.form is :left_out).map(element => element.id)
  Case { buses, generators, left_out, problems }
}

pub fn Case.is_clean(self) -> Bool { @problems.is_empty() }

// ## Buses

// A bus takes its circuit's voltage. If that has several, the study already has a problem.
fn empty_buses(study: Study) -> List<Bus> {
  circuits = topology.group_points(study.grid, :circuit)
  voltages = circuits.members().map(points => {
    lowest = study.voltages.levels(points).first() else return Fraction.of(0)
    Fraction.of_decimal(lowest)
  })

  study.buses.members().map(points => {
    empty_bus(study, study.islands.of[points[0]], voltages[circuits.of[points[0]]])
  })
}

fn empty_bus(study: Study, island: Size, kilovolts: Fraction) -> Bus {
  Bus { island, bus_type: if study.is_supplied[island] { :plain } else { :unsupplied }, kilovolts }
}

fn Bus.has_voltage(self) -> Bool { @kilovolts.is_positive() }

fn add_loads(edit buses: List<Bus>, study: Study, elements: [Element]) {
  for element in elements {
    if element.form is :load(point, power) { buses[study.buses.of[point]].loads.push(power) }
  }
}

fn add_shunts(
  edit buses: List<Bus>,
  study: Study,
  elements: [Element],
  edit problems: List<Problem>,
) {
  for element in elements {
    :shunt(shunt) = element.form else continue
    bus = study.buses.of[shunt.point]
    if not buses[bus].has_voltage() { problems.push(:no_voltage(element.id, bus)) }
    buses[bus].shunts.push(shunt)
  }
}

pub fn Bus.demand(self) -> Power {
  var p = Fraction.of(0), q = Fraction.of(0)
  for load in @loads {
    p = p.plus(load.p)
    q = q.plus(load.q)
  }

  Power { p, q }
}

// The Mvar that its shunts produce at its voltage.
pub fn Bus.shunt_power(self) -> Fraction {
  var total = Fraction.of(0)
  for shunt in @shunts {
    total =
      total.plus(shunt.susceptance_per_section.times(shunt.sections).times(@kilovolts.squared()))
  }

  total
}

// ## Generators

fn to_generator(study: Study, element: Element) -> Generator? {
  :source(source) = element.form else return none
  Generator {
    id: element.id,
    bus: study.buses.of[source.point],
    output: Power { p: source.power.p.negated(), q: source.power.q.negated() },
    is_external: source.is_external,
  }
}

fn mark_sources(edit buses: List<Bus>, generators: [Generator], island_count: Size) {
  var leaders = List<Size?>.filled(island_count, none)
  for at, generator in generators {
    edit bus = buses[generator.bus]
    bus.bus_type = :source
    if leaders[bus.island] is some(leader) and not outranks(generator, generators[leader]) {
      continue
    }

    leaders[bus.island] = at
  }

  for leader in leaders {
    if leader is some(at) { buses[generators[at].bus].bus_type = :reference }
  }
}

// Whether it makes a better reference than a generator that has an earlier id.
fn outranks(later: Generator, earlier: Generator) -> Bool {
  not earlier.is_external and (later.is_external or later.output.p.exceeds(earlier.output.p))
}
