// Writes generated networks as XML, and compares their studies with a slow model of the spec.
import random
import ./cim_samples {
  define, describe, document, equipment, in_unit, join, level, own_voltage, point, position,
  reference, value,
}
import ./report
import ./catalog { Catalog }
import ./rdf { Rdf }

const point_count = 6
type Spot = Int where 0 <= it < point_count

type Link = closed | open | no_position | line | transformer | boundary
type Part = link(Link, Spot, Spot) | source(Spot) | load(Spot)

const spots: List<Spot> = [0, 1, 2, 3, 4, 5]
const bus_links: List<Link> = [:closed, :boundary]
const circuit_links: List<Link> = [:closed, :boundary, :line]
const island_links: List<Link> = [:closed, :boundary, :line, :transformer]

// A level's name is its id.
table Level | kilovolts: Str {
  low       | "20"
  high      | "110"
  top       | "400"
}

// The level that each point is in. A point that has none is in a Line.
type Containers = [Level?; point_count]

// Only the last point is at another voltage, so that many networks are clean.
const usual_containers: Containers = [:high, :high, :high, :high, :high, :low]

// The points, two regions, and the switch positions.
fn to_files(parts: [Part], containers: Containers) -> List<Text> {
  var files: List<Text> = [define("Line", "route"), "", "", ""]
  for each_level in Level.all { files[0].add(level(each_level.name, each_level.kilovolts)) }
  for spot, container in containers { files[0].add(point("p{spot}", container?.name else "route")) }

  for at, piece in parts {
    id = "e{at}"
    files[1 + at % 2].add(match piece {
      :source(a) => equipment("SynchronousMachine", id, ["p{a}"])
      :load(a) => equipment("EnergyConsumer", id, ["p{a}"])
      :link(:boundary, a, b) => join(id, ["p{a}", "p{b}"])
      :link(:line, a, b) => equipment("ACLineSegment", id, ["p{a}", "p{b}"])
      :link(:transformer, a, b) => equipment("PowerTransformer", id, ["p{a}", "p{b}"])
      :link(:closed | :open | :no_position, a, b) => equipment("Breaker", id, ["p{a}", "p{b}"])
    })

    if piece is :link(:closed, _, _) { files[3].add(position(id, "false")) }
    if piece is :link(:open, _, _) { files[3].add(position(id, "true")) }
  }

  files
}

fn study_of(parts: [Part], order: [Size] = [0, 1, 2, 3]) -> Study {
  study_of_files(to_files(parts, usual_containers), order)
}

fn study_of_files(files: [Text], order: [Size], opened: [Text] = [], closed: [Text] = []) -> Study {
  var objects = Catalog.new()
  for at in order { objects.add("f{at}", Rdf.parse(document(files[at]))) }
  Study.of(resolve.resolve(objects, Trial.of(objects, opened, closed)))
}

fn reached(parts: [Part], links: [Link], start: Spot) -> Set<Spot> {
  var seen = Set.of([start])
  for _ in 0..point_count {
    for piece in parts {
      if piece is :link(link, a, b) and links.has(link) and (seen.has(a) or seen.has(b)) {
        seen.extend([a, b])
      }
    }
  }

  seen
}

fn spots_of(piece: Part) -> List<Spot> {
  match piece {
    :link(:boundary, _, _) => []
    :link(_, a, b) => [a, b]
    :source(a) | :load(a) => [a]
  }
}

fn dangles(parts: [Part], index: Int) -> Bool {
  others = (parts[..index] + parts[index + 1..]).flat_map(piece => spots_of(piece))
  spots_of(parts[index])
    .any(spot => not others.any(other => reached(parts, [:boundary], spot).has(other)))
}

test "a study agrees with a plain model" (parts: List<Part>) {
  study = study_of(parts)
  var is_clean = not parts.any(piece => piece is :link(:no_position, _, _))
  if parts.any(piece => piece is :link(:boundary, a, b) and a == b) { is_clean = false }

  for a in 0..point_count {
    bus = reached(parts, bus_links, a)
    for b in 0..point_count {
      expect (study.buses.of[a] == study.buses.of[b]) == bus.has(b)
    }

    circuit = reached(parts, circuit_links, a)
    if circuit.any(b => usual_containers[a] != usual_containers[b]) { is_clean = false }

    island = reached(parts, island_links, a)
    expect study.is_supplied[study.islands.of[a]] == island.any(b => parts.has(:source(b)))
  }

  expect study.is_clean() == is_clean
  expect study.branches.size == parts.count(piece => piece is :link(:line | :transformer, _, _))
  for at in 0..parts.size {
    expect study.dangling.any(found => study.grid.equipment[found.item].id == "e{at}")
      == dangles(parts, at)
  }
}

test "the order of the files doesn't change the report" (parts: List<Part>, seed: u64) {
  var order: List<Size> = [0, 1, 2, 3], rng = random.new(seed)
  rng.shuffle(edit order)
  expect report.text(study_of(parts, order)) == report.text(study_of(parts))
}

// ## Equipment that's switched off, or in doubt

// Each of these takes a piece of equipment out of the network. The suffix picks its first terminal.
table Outage     | suffix: Str | tag: Str                 | texts: [Str]      | is_fault: Bool {
  out_of_service | ""          | "Equipment.inService"    | ["false", "0"]    | false
  unplugged      | ".1"        | "ACDCTerminal.connected" | ["0", "false"]    | false
  disputed       | ""          | "Equipment.inService"    | ["true", "false"] | true
  invalid        | ".1"        | "ACDCTerminal.connected" | ["true", "no"]    | true
  on_equipment   | ""          | "ACDCTerminal.connected" | ["0", "0"]        | true
  on_terminal    | ".1"        | "Switch.open"            | ["1", "1"]        | true
  misspelled     | ".1"        | "ACDCTerminal.conected"  | ["0", "0"]        | true
}

type Planned = (Part, Outage?)

// A join has no terminals and no flags.
fn outage_of(planned: Planned) -> Outage? {
  if planned.0 is :link(:boundary, _, _) { none } else { planned.1 }
}

// An outage's two values go in two more files.
fn files_with_outages(plan: [Planned], containers: Containers) -> List<Text> {
  var files = to_files(plan.map(planned => planned.0), containers) + ["", ""]
  for at, planned in plan {
    outage = outage_of(planned) else continue
    for file, text in outage.texts {
      files[4 + file].add(describe("e{at}{outage.suffix}", value(outage.tag, text)))
    }
  }

  files
}

fn study_shuffled(files: [Text], seed: u64) -> Study {
  var order: List<Size> = List.filled_by(files.size, at => at), rng = random.new(seed)
  rng.shuffle(edit order)
  study_of_files(files, order)
}

fn has_fault(plan: [Planned]) -> Bool {
  plan.any(planned => {
    outage_of(planned)?.is_fault == true
      or planned.0 is :link(:no_position, _, _)
      or (planned.0 is :link(:boundary, a, b) and a == b)
  })
}

fn working_parts(plan: [Planned]) -> List<Part> {
  plan.filter(planned => outage_of(planned) is none).map(planned => planned.0)
}

// Groups are numbered from 1, in the order of their lowest points.
fn group_number(parts: [Part], links: [Link], spot: Spot) -> Int {
  lowest = reached(parts, links, spot).keys().min() else spot
  spots.count(a => a <= lowest and reached(parts, links, a).all(b => a <= b))
}

fn bus_of(parts: [Part], spot: Spot) -> Text { "B{group_number(parts, bus_links, spot)}" }

// A voltage, and the point or the equipment that gives it at a point.
type Given { spot: Spot, level: Level, id: Text }

fn given_by_containers(containers: Containers) -> List<Given> {
  spots.filter_map(spot => Given { spot, level: try containers[spot], id: "p{spot}" })
}

fn levels_at(given: [Given], members: Set<Spot>) -> List<Level> {
  Level.all.filter(wanted => given.any(one => one.level == wanted and members.has(one.spot)))
}

fn kilovolts_of(levels: [Level]) -> Text {
  if levels.is_empty() { "?" } else { levels.map(one => one.kilovolts).join("/") }
}

fn expected_buses(parts: [Part], given: [Given]) -> Text {
  var text = "Bus,kV,Island,Name,Points\n"
  for spot in spots {
    members = reached(parts, bus_links, spot).keys().sorted()
    if members[0] != spot { continue }
    kilovolts = kilovolts_of(levels_at(given, Set.of(members)))
    island = group_number(parts, island_links, spot)
    ids = members.map(member => "p{member}")
    text.add("{bus_of(parts, spot)},{kilovolts},I{island},,{ids.join(" ")}\n")
  }

  text
}

fn expected_lines(plan: [Planned]) -> Text {
  parts = working_parts(plan)
  var rows = List<Text>()
  for at, (piece, outage) in plan {
    :link(link, a, b) = piece else continue
    if link is not :line | :transformer { continue }
    class = if link is :line { "ACLineSegment" } else { "PowerTransformer" }
    from: Text = if outage is none { bus_of(parts, a) } else { "-" }
    to: Text = if outage is none or outage?.suffix == ".1" { bus_of(parts, b) } else { "-" }
    rows.push("e{at},{class},{from},{to},\n")
  }

  "Id,Class,From,To,Name\n" + rows.sorted().join("")
}

test "the printed tables leave out what's off or in doubt, in any order of files" (
  plan: List<Planned>,
  seed: u64,
) {
  study = study_shuffled(files_with_outages(plan, usual_containers), seed)
  parts = working_parts(plan)
  expect report.csv_text(study, :buses)
    == expected_buses(parts, given_by_containers(usual_containers))
  expect report.csv_text(study, :lines) == expected_lines(plan)

  var unsupplied = List<Int>()
  for spot in spots {
    if reached(parts, island_links, spot).any(other => parts.has(:source(other))) { continue }
    unsupplied.push_unique(group_number(parts, island_links, spot))
  }

  listed = report.text(study)
    .lines()
    .filter_map(line => { (try line.cut(' ').0.strip_prefix("I")).to_int() })
  expect listed == unsupplied

  mixes_voltages = reached(parts, circuit_links, point_count - 1).size > 1
  expect study.is_clean() == not (has_fault(plan) or mixes_voltages)
}

// ## Machines and their units

// What the files say of a machine's or a unit's service. It's none if that's in doubt.
table Service | tag: Str              | texts: [Str]      | is_on: Bool? {
  unsaid      | "Equipment.inService" | []                | true
  running     | "Equipment.inService" | ["true", "1"]     | true
  stopped     | "Equipment.inService" | ["0", "false"]    | false
  disputed    | "Equipment.inService" | ["true", "false"] | none
  invalid     | "Equipment.inService" | ["true", "no"]    | none
  misspelled  | "Equipment.inServace" | ["true"]          | none
}

type UnitNumber = Int where 0 <= it < 2
type BadReference = broken | disputed | misspelled | to_a_point
type Membership = no_unit | unit(UnitNumber) | in_doubt(BadReference)
type Machine { spot: Spot, service: Service, membership: Membership }

fn service_files(id: Str, service: Service) -> List<Text> {
  service.texts.map(text => describe(id, value(service.tag, text)))
}

fn machine_files(id: Str, machine: Machine) -> List<Text> {
  links: List<Text> = match machine.membership {
    :no_unit => []
    :unit(number) => [in_unit(id, "u{number}"), in_unit(id, "u{number}")]
    :in_doubt(:broken) => [in_unit(id, "gone")]
    :in_doubt(:disputed) => [in_unit(id, "u0"), in_unit(id, "u1")]
    :in_doubt(:misspelled) => [describe(id, reference("RotatingMachine.GeneratingUnt", "u0"))]
    :in_doubt(:to_a_point) => [in_unit(id, "p0")]
  }

  links
    + service_files(id, machine.service)
    + [equipment("SynchronousMachine", id, ["p{machine.spot}"])]
}

test "a machine supplies its island only while it and its unit are clearly in service" (
  parts: List<Part>,
  machines: [Machine; 3],
  units: [Service; 2],
  seed: u64,
) {
  var files = to_files(parts, usual_containers)
  for number, service in units {
    files.append(service_files("u{number}", service) + [define("GeneratingUnit", "u{number}")])
  }

  var working = copy parts, blamed = List<Text>()
  for at, machine in machines {
    files.append(machine_files("m{at}", machine))
    if machine.service.is_on is none { blamed.push("m{at}") }
    var is_on = machine.service.is_on == true
    match machine.membership {
      :no_unit => {}
      :unit(number) => {
        if units[number].is_on is none { blamed.push_unique("u{number}") }
        is_on = is_on and units[number].is_on == true
      }
      :in_doubt(_) => {
        blamed.push("m{at}")
        is_on = false
      }
    }

    if is_on { working.push(:source(machine.spot)) }
  }

  study = study_shuffled(files, seed)
  for spot in spots {
    expect study.is_supplied[study.islands.of[spot]]
      == reached(working, island_links, spot).any(other => working.has(:source(other)))
  }

  // Each mistake is one more problem, and an outage is none.
  others = study_of(parts).problems
  added = study.problems.filter(problem => not others.has(problem))
  expect added.size == blamed.size
  expect added.filter_map(problem => if problem is :input(fault) { copy fault.id } else { none })
    == blamed.sorted()
}

// ## Voltages from containers and from equipment

// A piece, and the voltage that it gives as its own. A join has none.
type WithVoltage = (Planned, Level?)

fn files_with_voltages(pieces: [WithVoltage], containers: Containers) -> List<Text> {
  var voltages = ""
  for at, ((piece, _), own) in pieces {
    if own is some(given) and piece is not :link(:boundary, _, _) {
      voltages.add(own_voltage("e{at}", given.name))
    }
  }

  files_with_outages(pieces.map(piece => piece.0), containers) + [voltages]
}

// Neither an outage nor an open position makes any difference.
fn given_by_equipment(pieces: [WithVoltage]) -> List<Given> {
  var given = List<Given>()
  for at, ((piece, _), own) in pieces {
    if piece is :link(:transformer, _, _) { continue }
    given.extend(spots_of(piece).filter_map(spot => Given { spot, level: try own, id: "e{at}" }))
  }

  given
}

test "a bus has every voltage that's given at its points, and is clean only with one" (
  containers: Containers,
  pieces: List<WithVoltage>,
  seed: u64,
) {
  study = study_shuffled(files_with_voltages(pieces, containers), seed)
  plan = pieces.map(piece => piece.0)
  parts = working_parts(plan)
  given = given_by_containers(containers) + given_by_equipment(pieces)
  expect report.csv_text(study, :buses) == expected_buses(parts, given)

  verdict = report.verdict_text(study)
  var is_clean = not has_fault(plan)
  for spot in spots {
    members = reached(parts, bus_links, spot)
    levels = levels_at(given, members)
    has_gap = members.size > 1 and members.any(member => not given.any(one => one.spot == member))
    if has_gap or levels_at(given, reached(parts, circuit_links, spot)).size > 1 {
      is_clean = false
    }

    label = bus_of(parts, spot)
    expect verdict.contains("- {label} may mix ") == (has_gap and levels.size <= 1)
    mixed = verdict.lines().first_where(line => line.starts_with("- {label} mixes "))
    expect (mixed is not none) == (levels.size > 1)
    line = mixed else continue
    expect levels.all(wanted => given.any(one => {
      one.level == wanted
        and members.has(one.spot)
        and line.contains(" {one.id} is at {wanted.kilovolts} kV")
    }))
  }

  expect study.is_clean() == is_clean
}

test "each set of buses that lines connect at different voltages is reported once" (
  containers: Containers,
  others: List<WithVoltage>,
  lines: [(Spot, Spot); 3],
  seed: u64,
) {
  // A drawn piece is seldom a working line, so each network has three more.
  var pieces = copy others
  for (a, b) in lines { pieces.push(((:link(:line, a, b), none), none)) }

  files = files_with_voltages(pieces, containers)
  verdict = report.verdict_text(study_shuffled(files, seed))
  reported = verdict.lines().filter(line => line.starts_with("- lines connect "))
  expect reported.all(line => report.verdict_text(study_shuffled(files, 0)).contains(line))

  parts = working_parts(pieces.map(piece => piece.0))
  given = given_by_containers(containers) + given_by_equipment(pieces)
  levels = spots.map(spot => levels_at(given, reached(parts, bus_links, spot)))
  buses = spots.map(spot => "{bus_of(parts, spot)} at {kilovolts_of(levels[spot])} kV")
  var count = 0
  for spot in spots {
    circuit = reached(parts, circuit_links, spot).keys().sorted()
    if circuit[0] != spot { continue }

    known = circuit.filter(member => not levels[member].is_empty())
    allowed = known.flat_map(a => {
      known
        .filter(b => levels[a].size == 1 and not levels[b].has(levels[a][0]))
        .map(b => "- lines connect {buses[a]} to {buses[b]}, with no transformer")
    })

    if allowed.is_empty() { continue }
    expect reported.any(line => allowed.has(line))
    count += 1
  }

  expect reported.size == count
}

// ## A switching step

// A piece, and whether the options open it or close it. That's ignored unless it's a switch.
type Tried = (Planned, Bool?)

test "a trial agrees with a plain model of the moved switches, in any order of options" (
  others: List<Tried>,
  switches: [(Spot, Spot, Bool?, Bool?); 3],
  seed: u64,
) {
  // A drawn piece is seldom a working switch, so each network has three more.
  var pieces = copy others
  for (a, b, given, wanted) in switches {
    link: Link = if given is none { :no_position } else if given == true { :open } else { :closed }
    pieces.push(((:link(link, a, b), none), wanted))
  }

  plan = pieces.map(tried => tried.0)
  var moved = copy plan, opened = List<Text>(), closed = List<Text>(), lines = Map<Text, Text>()
  for at, ((piece, _), wanted) in pieces {
    :link(:open | :closed | :no_position, a, b) = piece else continue
    is_open = wanted else continue
    moved[at].0 = :link(if is_open { :open } else { :closed }, a, b)
    if is_open { opened.push("e{at}") } else { closed.push("e{at}") }
    lines["e{at}"] = if is_open { "Set open: e{at}\n" } else { "Set closed: e{at}\n" }
  }

  var rng = random.new(seed)
  rng.shuffle(edit opened)
  rng.shuffle(edit closed)
  files = files_with_outages(plan, usual_containers)
  study = study_of_files(files, List.filled_by(files.size, at => at), opened, closed)
  parts = working_parts(moved)
  expect report.csv_text(study, :buses)
    == expected_buses(parts, given_by_containers(usual_containers))
  expect report.csv_text(study, :lines) == expected_lines(moved)

  mixes_voltages = reached(parts, circuit_links, point_count - 1).size > 1
  expect study.is_clean() == not (has_fault(moved) or mixes_voltages)

  // The rest of the report is what editing the files would give.
  edited = report.text(study_shuffled(files_with_outages(moved, usual_containers), seed))
  listed = lines.keys().sorted().map(id => lines[id]).join("")
  expect report.text(study) == edited.replace("\nVerdict: ", "\n{listed}Verdict: ")
}
