// Writes generated networks as XML, and compares their cases with a slow model of the rules
// in NOTES.md. The model has its own arithmetic.
import decimal
import random
import ./cim_samples { define, equipment, in_unit, level, mode, out_of_service, point, position }
import ./flow_samples { case_from, injection, line, load, machine, shunt, transformer }

// The spot 3 has no voltage. Only a transformer leads from the first four to the last two.
const kilovolts: List<Int> = [110, 110, 110, 0, 20, 20]

type Class = switch | line | transformer | load | motor | machine | injection | shunt

// Each end has three values, and they're used as the class needs. The last is never 0.
type End { spot: Size, a: Int, b: Int, c: Int }
type Piece { id: Text, class: Class, ends: List<End>, is_on: Bool }

fn draw_piece(edit rng: random.Rng, id: Text) -> Piece {
  class = Class.all[rng.below(Class.all.size)]
  spots: List<Size> = match class {
    :switch | :line if rng.below(3) == 0 => [4, 5]
    :switch => [0, 1, 2]
    :line => [0, 1, 2, 3]
    else => [0, 0, 1, 1, 2, 2, 3, 4, 4, 5, 5]
  }

  count = match class {
    :switch | :line => 2
    :transformer => 1 + rng.below(4)
    else => 1
  }

  ends = List.filled_by(count, _ => {
    spot = spots[rng.below(spots.size)]
    End { spot, a: rng.below(7) - 3, b: rng.below(40) - 9, c: 1 + rng.below(130) }
  })

  Piece { id, class, ends, is_on: rng.below(6) > 0 }
}

fn to_xml(piece: Piece) -> Text {
  (id, end, at) = (piece.id, piece.ends[0], piece.ends.map(one => "p{one.spot}"))
  var text = match piece.class {
    :switch => equipment("Breaker", id, [at[0], at[1]]) + position(id, "false")
    :line => line(id, [at[0], at[1]], "r={end.a} x={end.b} bch={end.c}e-6")
    :transformer => {
      pairs = piece.ends.map(one => "r={one.a} x={one.b} ratedU={one.c}")
      transformer(id, List.filled_by(at.size, i => (at[i][..], pairs[i][..])))
    }
    :load => load(id, at[0], "p={end.a} q={end.b}")
    :motor => machine(id, at[0], "{end.a}", "{end.b}") + mode(id, "motor")
    :machine => machine(id, at[0], "{end.a}", "{end.b}")
    :injection => injection(id, at[0], "{end.a}")
    :shunt => shunt(id, at[0], "{end.b}e-6", "{end.c}")
  }

  // About half of the machines have a unit, and then that's what is taken out of service.
  has_unit = piece.class is :machine | :motor and end.c % 2 == 0
  if has_unit {
    text.add(define("GeneratingUnit", "{id}.unit") + in_unit(id, "{id}.unit"))
  }

  if not piece.is_on {
    text.add(out_of_service(if has_unit { "{id}.unit" } else { id }))
  }

  text
}

fn printed_case(pieces: [Piece], edit rng: random.Rng, opened: [Text] = []) -> Text? {
  var bodies = pieces.map(piece => to_xml(piece))
  for spot, voltage in kilovolts {
    bodies.push(
      if voltage == 0 {
        define("ConnectivityNode", "p{spot}")
      } else {
        level("v{spot}", "{voltage}") + point("p{spot}", "v{spot}")
      }
    )
  }

  rng.shuffle(edit bodies)
  case = case_from(bodies.map(body => body[..]), opened)
  if case.is_clean() { text(case) } else { none }
}

// ## The model

fn quotient(top: Int, bottom: Int) -> Text {
  units = (i128(top) * 200_000_000 + top.sign() * bottom) / (2 * bottom)
  decimal.text(units, 8).without_trailing_zeros()
}

// Each spot's group, through equipment of these classes. They count from 1.
fn numbers(pieces: [Piece], classes: [Class]) -> List<Int> {
  var lowest: List<Int> = [0, 1, 2, 3, 4, 5]
  for _ in kilovolts {
    for piece in pieces.filter(one => classes.has(one.class)) {
      least = piece.ends.map(end => lowest[end.spot]).min() else panic("it has an end")
      for end in piece.ends { lowest[end.spot] = least }
    }
  }

  lowest.map(least => Set.of(lowest).count(other => other <= least))
}

fn is_left_out(piece: Piece) -> Bool {
  not piece.is_on or (piece.class is :transformer and piece.ends.size < 2)
}

fn reference_spot(sources: [Piece]) -> Size? {
  first = sources.first_where(piece => piece.class is :injection)
    else sources.first_where(piece => sources.all(other => piece.ends[0].a <= other.ends[0].a))
  first?.ends[0].spot
}

// Each is its buses, r, x, charging and ratio. `star` is the number of the next star bus.
fn expected_rows(piece: Piece, buses: [Int], voltages: [Int], star: Int) -> List<[Text; 6]> {
  if piece.ends.size > 2 {
    return piece.ends.map(end => [
      "{buses[end.spot]}",
      "{star}",
      quotient(end.a * 100, end.c * end.c),
      quotient(end.b * 100, end.c * end.c),
      "0",
      quotient(end.c, voltages[end.spot]),
    ])
  }

  (one, two) = (piece.ends[0], piece.ends[1])
  (from, to, near, far) =
    ("{buses[one.spot]}", "{buses[two.spot]}", voltages[one.spot], voltages[two.spot])
  if piece.class is :line {
    (r, x) = (quotient(one.a * 100, far * far), quotient(one.b * 100, far * far))
    return [[from, to, r, x, quotient(one.c * far * far, 100_000_000), "0"]]
  }

  // The first winding's ohms are referred to the second's side.
  (first, second) = (one.c * one.c, two.c * two.c)
  r = quotient((one.a * second + two.a * first) * 100, first * far * far)
  x = quotient((one.b * second + two.b * first) * 100, first * far * far)
  [[from, to, r, x, "0", quotient(one.c * far, two.c * near)]]
}

fn expected_case(all: [Piece]) -> Text? {
  sorted = all.sorted_by(piece => piece.id[..])
  pieces = sorted.filter(piece => not is_left_out(piece))
  buses = numbers(pieces, [:switch])
  circuits = numbers(pieces, [:switch, :line])
  islands = numbers(pieces, [:switch, :line, :transformer])
  var voltages = copy kilovolts
  if circuits[..3].has(circuits[3]) { voltages[3] = 110 }

  sources = pieces.filter(piece => piece.class is :machine | :injection)
  references = islands.map(
    island => reference_spot(sources.filter(one => islands[one.ends[0].spot] == island))
  )
  var bus_rows = List<Text>()
  for spot, bus in buses {
    if bus <= bus_rows.size { continue }
    here = pieces.filter(piece => buses[piece.ends[0].spot] == bus)
    code = match references[spot] {
      none => 4
      some(chosen) if buses[chosen] == bus => 3
      else => if here.any(piece => sources.has(piece)) { 2 } else { 1 }
    }

    loads = here.filter(piece => piece.class is :load | :motor).map(piece => piece.ends[0])
    micro =
      here.filter(piece => piece.class is :shunt).sum(piece => piece.ends[0].b * piece.ends[0].c)
    bs = quotient(micro * voltages[spot] * voltages[spot], 1_000_000)
    bus_rows.push(
      "{bus} {code} {loads.sum(end => end.a)} {loads.sum(end => end.b)} 0 {bs}"
        + " {islands[spot]} 1 0 {voltages[spot]} 1 1.1 0.9;\n"
    )
  }

  var branch_rows = ""
  for piece in pieces.filter(one => one.class is :line | :transformer | :shunt) {
    if piece.ends.any(end => voltages[end.spot] == 0) { return none }
    if piece.class is :shunt { continue }
    star = bus_rows.size + 1
    for row in expected_rows(piece, buses, voltages, star) {
      if row[2] == "0" and row[3] == "0" { return none }
      branch_rows.add("{row[..5].join(" ")} 0 0 0 {row[5]} 0 1 -360 360; % {piece.id}\n")
    }

    if piece.ends.size > 2 {
      end = piece.ends[0]
      code = if references[end.spot] is none { 4 } else { 1 }
      bus_rows.push(
        "{star} {code} 0 0 0 0 {islands[end.spot]} 1 0 {end.c} 1 1.1 0.9; % {piece.id}\n"
      )
    }
  }

  generators = sources.map(piece => {
    end = piece.ends[0]
    q = if piece.class is :injection { 0 } else { end.b }
    "{buses[end.spot]} {-end.a} {-q} 9999 -9999 1 100 1 9999 -9999; % {piece.id}\n"
  })

  left_out = sorted.filter(piece => is_left_out(piece) and piece.class is not :switch)
  "function mpc = stitched\nmpc.version = '2';\nmpc.baseMVA = 100;\n"
    + "mpc.bus = [\n{bus_rows.join("")}];\nmpc.gen = [\n{generators.join("")}];\n"
    + "mpc.branch = [\n{branch_rows}];\n"
    + left_out.map(piece => "% left out: {piece.id}\n").join("")
}

test "a case agrees with a plain model, in any order of files" {
  var clean_count = 0
  for seed in 0..200 {
    var rng = random.new(u64(seed))
    pieces = List.filled_by(seed % 20, at => draw_piece(edit rng, "e{at}"))
    expected = expected_case(pieces)
    expect printed_case(pieces, edit rng) == expected
    if expected is not none { clean_count += 1 }
  }

  // Most of them have a case to compare, and some don't.
  expect 120 < clean_count < 190
}

test "a trial's case is the plain model's without the opened switches, and ends with them" {
  var changed_count = 0
  for seed in 0..100 {
    var rng = random.new(u64(seed))
    pieces = List.filled_by(10 + seed % 10, at => draw_piece(edit rng, "e{at}"))
    opened =
      pieces.filter(piece => piece.class is :switch and piece.ends[0].a <= 1).map(piece => piece.id)
    expected = expected_case(pieces.filter(piece => not opened.has(piece.id)))
    listed = opened.sorted().map(id => "% set open: {id}\n").join("")
    expect printed_case(pieces, edit rng, opened) == expected.map(case => case + listed)
    if expected != expected_case(pieces) { changed_count += 1 }
  }

  expect changed_count > 20
}
