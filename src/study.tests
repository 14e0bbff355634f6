// Writes generated networks as XML, and compares their studies with a slow model of the spec.
import random
import ./cim_samples { document, equipment, join, level, point, position }
import ./report
import ./catalog { Catalog }
import ./rdf { Rdf }

const point_count = 6
type Spot = Int where 0 <= it < point_count

type Link = closed | open | no_position | line | transformer | boundary
type Part = link(Link, Spot, Spot) | source(Spot) | load(Spot)

// Only the last point is at another voltage, so that many networks are clean.
fn is_low_voltage(spot: Int) -> Bool { spot == point_count - 1 }

// The points, two regions, and the switch positions.
fn to_files(parts: [Part]) -> List<Text> {
  var files: List<Text> = [level("hv", "110") + level("mv", "20"), "", "", ""]
  for spot in 0..point_count {
    files[0].add(point("p{spot}", if is_low_voltage(spot) { "mv" } else { "hv" }))
  }

  for at, piece in parts {
    id = "e{at}"
    files[1 + at % 2].add(match piece {
      :source(a) => equipment("SynchronousMachine", id, ["p{a}"])
      :load(a) => equipment("EnergyConsumer", id, ["p{a}"])
      :link(:boundary, a, b) => join(id, ["p{a}", "p{b}"])
      :link(:line, a, b) => equipment("ACLineSegment", id, ["p{a}", "p{b}"])
      :link(:transformer, a, b) => equipment("PowerTransformer", id, ["p{a}", "p{b}"])
      :link(:closed | :open | :no_position, a, b) => equipment("Breaker", id, ["p{a}", "p{b}"])
    })

    if piece is :link(:closed, _, _) { files[3].add(position(id, "false")) }
    if piece is :link(:open, _, _) { files[3].add(position(id, "true")) }
  }

  files
}

fn study_of(parts: [Part], order: [Size] = [0, 1, 2, 3]) -> Study {
  files = to_files(parts)
  var objects = Catalog.new()
  for at in order { objects.add("f{at}", Rdf.parse(document(files[at]))) }
  Study.of(resolve.resolve(objects))
}

fn reached(parts: [Part], links: [Link], start: Spot) -> Set<Spot> {
  var seen = Set.of([start])
  for _ in 0..point_count {
    for piece in parts {
      if piece is :link(link, a, b) and links.has(link) and (seen.has(a) or seen.has(b)) {
        seen.extend([a, b])
      }
    }
  }

  seen
}

fn spots_of(piece: Part) -> List<Spot> {
  match piece {
    :link(:boundary, _, _) => []
    :link(_, a, b) => [a, b]
    :source(a) | :load(a) => [a]
  }
}

fn dangles(parts: [Part], index: Int) -> Bool {
  others = (parts[..index] + parts[index + 1..]).flat_map(piece => spots_of(piece))
  spots_of(parts[index])
    .any(spot => not others.any(other => reached(parts, [:boundary], spot).has(other)))
}

test "a study agrees with a plain model" (parts: List<Part>) {
  study = study_of(parts)
  var is_clean = not parts.any(piece => piece is :link(:no_position, _, _))
  if parts.any(piece => piece is :link(:boundary, a, b) and a == b) { is_clean = false }

  for a in 0..point_count {
    bus = reached(parts, [:closed, :boundary], a)
    for b in 0..point_count {
      expect (study.buses.of[a] == study.buses.of[b]) == bus.has(b)
    }

    if bus.any(b => is_low_voltage(a) != is_low_voltage(b)) { is_clean = false }

    island = reached(parts, [:closed, :boundary, :line, :transformer], a)
    expect study.is_supplied[study.islands.of[a]] == island.any(b => parts.has(:source(b)))
  }

  expect study.is_clean() == is_clean
  expect study.branches.size == parts.count(piece => piece is :link(:line | :transformer, _, _))
  for at in 0..parts.size {
    expect study.dangling.any(found => found.item.id == "e{at}") == dangles(parts, at)
  }
}

test "the order of the files doesn't change the report" (parts: List<Part>, seed: u64) {
  var order: List<Size> = [0, 1, 2, 3], rng = random.new(seed)
  rng.shuffle(edit order)
  expect report.text(study_of(parts, order)) == report.text(study_of(parts))
}
