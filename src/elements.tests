import ./cim_samples { catalog_of, describe, equipment, level, point, reference, value, values }
import ./resolve

// Reads these files after one that has the points a, b and c.
fn inventory_of(bodies: [Str]) -> Inventory {
  base = level("hv", "110") + point("a", "hv") + point("b", "hv") + point("c", "hv")
  files = catalog_of([base[..]] + bodies, :power_flow)
  Inventory.of(files, resolve.resolve(files).grid)
}

fn forms_of(bodies: [Str]) -> List<Form> {
  inventory_of(bodies).elements.map(element => element.form)
}

fn faults_of(bodies: [Str]) -> List<Text> {
  inventory_of(bodies).faults.map(fault => "{fault.id} {fault.message}")
}

fn power(p: Int, q: Int) -> Power { Power { p: Fraction.of(p), q: Fraction.of(q) } }

fn impedance(r: Int, x: Int) -> Impedance { Impedance { r: Fraction.of(r), x: Fraction.of(x) } }

// A class, the properties that it needs, and what it is if their values are 1, 2 and 3.
fn each_class() -> (Str, List<Str>, Form) {
  source = Source { point: 1, power: power(1, 2), is_external: false }
  line = Line { from: 1, to: 0, impedance: impedance(1, 2), charging: Fraction.of(3) }
  each(
    ("EnergyConsumer", ["EnergyConsumer.p", "EnergyConsumer.q"], :load(1, power(1, 2))),
    ("ConformLoad", ["EnergyConsumer.p", "EnergyConsumer.q"], :load(1, power(1, 2))),
    ("NonConformLoad", ["EnergyConsumer.p", "EnergyConsumer.q"], :load(1, power(1, 2))),
    ("SynchronousMachine", ["RotatingMachine.p", "RotatingMachine.q"], :source(source)),
    ("EnergySource", ["EnergySource.activePower", "EnergySource.reactivePower"], :source(source)),
    (
      "ExternalNetworkInjection",
      ["ExternalNetworkInjection.p", "ExternalNetworkInjection.q"],
      :source(Source { ..source, is_external: true }),
    ),
    (
      "LinearShuntCompensator",
      ["LinearShuntCompensator.bPerSection", "ShuntCompensator.sections"],
      :shunt(Shunt { point: 1, susceptance_per_section: Fraction.of(1), sections: Fraction.of(2) }),
    ),
    ("ACLineSegment", ["ACLineSegment.r", "ACLineSegment.x", "ACLineSegment.bch"], :line(line)),
    (
      "SeriesCompensator",
      ["SeriesCompensator.r", "SeriesCompensator.x"],
      :line(Line { ..line, charging: Fraction.of(0) }),
    ),
  )
}

fn attached(class: Str) -> Text {
  equipment(class, "e", if cim.kind_of(class) is :line { ["b", "a"] } else { ["b"] })
}

fn counting_up(tags: [Str]) -> Text {
  describe("e", List.filled_by(tags.size, at => value(tags[at], "{at + 1}")).join(""))
}

test "each class is read from its own properties, which any file may give or repeat" {
  (class, tags, form) = each_class()
  files = [counting_up(tags), attached(class), describe("e", value(tags[0], "0.10E1"))]
  expect inventory_of(files.map(file => file[..]))
    == Inventory { elements: [Element { id: "e", form }], faults: [] }
}

test "every missing value is named, and a misspelled one is just missing" {
  (class, tags, _) = each_class()
  expect faults_of([attached(class)]) == tags.map(tag => "e has no {tag}").sorted()
  for tag in tags {
    given = counting_up(tags).replace("{tag}>", "{tag}0>")
    expect faults_of([attached(class), given]) == ["e has no {tag}"]
    expect forms_of([attached(class), given]) == []
  }
}

test "what isn't attached is left out, and needs no values" {
  (class, _, _) = each_class()
  body = each(
    equipment(class, "e", []),
    attached(class) + describe("e", value("Equipment.inService", "false")),
    attached(class) + describe("e.1", value("ACDCTerminal.connected", "false")),
    equipment(class, "e", ["a", "b", "c"]),
  )
  expect forms_of([body]) == [:left_out] and faults_of([body]) == []
}

test "an invalid or disputed value is one fault, even on what's left out" {
  (class, tags, _) = each_class()
  service = describe("e", value("Equipment.inService", each("true", "false")))
  for tag in tags {
    doubts: List<(Text, Text)> = [
      (value(tag, "1 MW"), "e has an invalid {tag}, \"1 MW\""),
      (reference(tag, "1"), "e has an invalid {tag}, \"#1\""),
      (value(tag, "1.00000000000000000001"), "e has values of {tag} that disagree"),
    ]
    for (doubt, fault) in doubts {
      expect faults_of([attached(class), service, counting_up(tags), describe("e", doubt)])
        == [fault]
    }
  }
}

test "a motor or a condenser is a load, with a machine's values" {
  mode = reference("SynchronousMachine.operatingMode", each("Mode.motor", "Mode.condenser"))
  given = values("e", "RotatingMachine", "p=5 q=-8") + describe("e", mode)
  expect forms_of([attached("SynchronousMachine"), given]) == [:load(1, power(5, -8))]
}

test "a switch, a busbar or a junction isn't an element, attached or not" {
  item = equipment(each("Breaker", "BusbarSection", "Junction"), "e", ["a"])
  service = describe("e", value("Equipment.inService", each("true", "false")))
  expect inventory_of([item, service]) == Inventory { elements: [], faults: [] }
}
