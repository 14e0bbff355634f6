import ./cim_samples { define, equipment, join, level, out_of_service, point, unplug }
import ./flow_samples { case_from, injection, line, load, machine, shunt, transformer }

// The points a, b and c are at 110 kV, and x and y have no voltage.
fn case_of(bodies: [Str]) -> Case {
  base = level("mv", "110")
    + point("a", "mv")
    + point("b", "mv")
    + point("c", "mv")
    + define("ConnectivityNode", "x")
    + define("ConnectivityNode", "y")
  case_from([base[..]] + bodies)
}

test "a bus sums the loads and the shunts at all of its points" {
  case = case_of([
    join("j", ["a", "b"]),
    load("l1", "a", "p=0.000000004 q=3") + load("l2", "b", "p=0.000000004 q=-4.5"),
    load("l3", "c", "p=7 q=1") + load("l4", "a", "p=100 q=100") + out_of_service("l4"),
    shunt("s1", "a", "0.0005", "2") + shunt("s2", "b", "-1e-4", "0.5"),
  ])
  (first, second) = (case.buses[0], case.buses[1])
  expect case.is_clean() and case.left_out == ["l4"]
  expect first.demand().p.rounded_text() == "0.00000001"
    and first.demand().q.rounded_text() == "-1.5"
  expect first.shunt_power().rounded_text() == "11.495"
  expect second.demand().p == Fraction.of(7) and second.shunt_power() == Fraction.of(0)
}

fn types_with(sources: [Str]) -> List<Int> {
  case_of([line("ab", ["a", "b"])[..], line("bc", ["b", "c"])[..]] + sources).buses
    .map(bus => bus.bus_type.code)
}

test "the reference is the first external injection, or else the first of the greatest sources" {
  expect types_with([]) == [4, 4, 4, 4, 4]
  expect types_with([machine("g1", "a", "-10"), machine("g2", "c", "-20")]) == [2, 1, 3, 4, 4]
  expect types_with([machine("g1", "a", "10"), machine("g2", "c", "20")]) == [3, 1, 2, 4, 4]
  expect types_with([machine("g2", "a", "-10"), machine("g10", "c", "-1e1")]) == [2, 1, 3, 4, 4]
  expect types_with([machine("g1", "a", "-1"), machine("g2", "c", "-1.000000001")])
    == [2, 1, 3, 4, 4]
  expect types_with([
    machine("g", "a", "-900"),
    injection("i1", "b", "5"),
    injection("i2", "c", "-50"),
  ]) == [2, 3, 2, 4, 4]
  expect types_with([injection("i", "a", "0"), machine("m", "a", "-9")]) == [3, 1, 1, 4, 4]
  expect types_with([injection("i", "a", "0"), out_of_service("i"), machine("m", "b", "0")])
    == [1, 3, 1, 4, 4]
}

test "each island chooses its own reference, even with no voltage" {
  expect types_with([injection("i", "b", "0"), machine("m", "y", "-1")]) == [1, 3, 1, 4, 3]
}

test "a generator has its source's values, negated" {
  output = Power { p: Fraction.of(10), q: Fraction.of(-2) }
  expect case_of([machine("g", "b", "-10")]).generators
    == [Generator { id: "g", bus: 1, output, is_external: false }]
}

test "a bus with no voltage takes that of a chain of lines, and a shunt needs one" {
  chain = line("l1", ["c", "y"]) + line("l2", ["y", "x"]) + shunt("s", "x", "0", "0")
  expect case_of([chain]).is_clean()
  expect case_of([chain]).buses.all(bus => bus.kilovolts == Fraction.of(110))

  cut = case_of([chain, out_of_service("l2"), load("mill", "x", "p=1 q=0")])
  expect cut.problems == [:no_voltage("s", 3)] and cut.buses[3].kilovolts == Fraction.of(0)
  expect case_of([chain, out_of_service("l2"), out_of_service("s")]).is_clean()
}

test "the study's problems come first, and don't hide a missing value" {
  problems = case_of([equipment("Breaker", "s", ["a", "b"]), load("l", "a", "p=1")]).problems
  expect problems is [:no_position("s"), :input(fault)]
    and fault.message == "has no EnergyConsumer.q"
}

// ## Branches

// Each row's id, buses, r, x, charging and ratio.
fn rows_of(case: Case) -> List<Text> {
  case.branches.flat_map(branch => branch.rows.map(row => {
    numbers = [row.impedance.r, row.impedance.x, row.charging].map(number => number.rounded_text())
    ratio = row.ratio?.rounded_text() else "-"
    "{branch.id} {row.from} {row.to} {numbers.join(" ")} {ratio}"
  }))
}

test "a line is per unit of its buses' voltage, and its ends may share a bus" {
  case = case_of([line("l2", ["x", "a"], "r=1.21 x=-24.2 bch=1e-3"), line("l1", ["b", "b"])])
  expect rows_of(case) == ["l1 1 1 0.01 0.1 0 -", "l2 3 0 0.01 -0.2 0.121 -"] and case.is_clean()
}

test "two windings make one row, whose impedance is on the second's side" {
  high = ("b", "ratedU=220 r=4.84 x=48.4")
  low = ("a", "ratedU=55 r=0.605 x=0")
  case = case_of([transformer("t1", [high, low]), transformer("t2", [low, high])])
  expect rows_of(case) == ["t1 1 0 0.0075 0.025 0 4", "t2 0 1 0.12 0.4 0 0.25"]
  expect case.buses.size == 5 and case.is_clean()
}

test "more windings get a star bus, in their island and at the first that's attached" {
  (high, low) = ("ratedU=220 r=4.84 x=48.4", "ratedU=55 r=0.605 x=0")
  case = case_of([
    transformer("t2", [("a", high), ("a", low), ("a", low)]) + machine("g", "a", "0"),
    transformer("t1", [("a", high), ("c", low), ("b", high), ("b", low)]),
    unplug("t1.1"),
  ])
  expect case.is_clean()
    and rows_of(case) == [
      "t1 2 5 0.02 0 0 0.5",
      "t1 1 5 0.01 0.1 0 2",
      "t1 1 5 0.02 0 0 0.5",
      "t2 0 6 0.01 0.1 0 2",
      "t2 0 6 0.02 0 0 0.5",
      "t2 0 6 0.02 0 0 0.5",
    ]
  expect case.buses[5..] == [
    Bus { island: 1, bus_type: :unsupplied, kilovolts: Fraction.of(55), star_of: "t1" },
    Bus { island: 0, bus_type: :plain, kilovolts: Fraction.of(220), star_of: "t2" },
  ]
}

test "a row needs a voltage at each end, which a transformer doesn't pass on" {
  given = "ratedU=110 r=0 x=1"
  item = each(
    line("e", ["x", "y"]),
    transformer("e", [("x", given), ("a", given)]),
    transformer("e", [("a", given), ("x", given)]),
    transformer("e", [("a", given), ("b", given), ("x", given)]),
  )
  expect case_of([item]).problems == [:no_voltage("e", 3)]
  expect case_of([item, out_of_service("e")]).is_clean()
}

test "a row needs an r or an x that doesn't print as 0" {
  expect case_of([line("e", ["b", "a"], each("r=6.05e-7 x=0 bch=0", "r=0 x=-6.05e-7 bch=0"))])
    .is_clean()

  (some_x, zero) = ("ratedU=110 r=0 x=1", "ratedU=110 r=0 x=0")
  item = each(
    line("e", ["b", "a"], "r=6.04e-7 x=-6.04e-7 bch=1"),
    transformer("e", [("b", some_x), ("a", "ratedU=220 r=0 x=-4")]),
    transformer("e", [("a", some_x), ("b", zero), ("c", some_x)]),
  )
  expect case_of([item]).problems == [:no_impedance("e", 1)]
}

test "a transformer's ratio can't print as a line's" {
  item = transformer("t", [("b", "ratedU=1e-7 r=0 x=0"), ("a", "ratedU=110 r=0 x=1")])
  expect case_of([item]).problems == [:no_ratio("t", 1)]
}
