import ./cim_samples {
  catalog_of, define, describe, each_service, equipment, fault_texts, level, mode, out_of_service,
  point, reference, sequence_number, unplug, value, values, winding,
}
import ./resolve

// Reads these files after one that has the points a, b and c.
fn inventory_of(bodies: [Str]) -> Inventory {
  base = level("hv", "110") + point("a", "hv") + point("b", "hv") + point("c", "hv")
  files = catalog_of([base[..]] + bodies, :power_flow)
  Inventory.of(files, resolve.resolve(files).grid)
}

fn forms_of(bodies: [Str]) -> List<Form> {
  inventory_of(bodies).elements.map(element => element.form)
}

fn faults_of(bodies: [Str]) -> List<Text> { fault_texts(inventory_of(bodies).faults) }

fn power(p: Int, q: Int) -> Power { Power { p: Fraction.of(p), q: Fraction.of(q) } }

fn impedance(r: Int, x: Int) -> Impedance { Impedance { r: Fraction.of(r), x: Fraction.of(x) } }

// A class, the properties that it needs, and what it is if their values are 1, 2 and 3.
fn each_class() -> (Str, List<Str>, Form) {
  source = Source { point: 1, power: power(1, 2), is_external: false }
  line = Line { from: 1, to: 0, impedance: impedance(1, 2), charging: Fraction.of(3) }
  each(
    ("EnergyConsumer", ["EnergyConsumer.p", "EnergyConsumer.q"], :load(1, power(1, 2))),
    ("ConformLoad", ["EnergyConsumer.p", "EnergyConsumer.q"], :load(1, power(1, 2))),
    ("NonConformLoad", ["EnergyConsumer.p", "EnergyConsumer.q"], :load(1, power(1, 2))),
    ("SynchronousMachine", ["RotatingMachine.p", "RotatingMachine.q"], :source(source)),
    ("EnergySource", ["EnergySource.activePower", "EnergySource.reactivePower"], :source(source)),
    (
      "ExternalNetworkInjection",
      ["ExternalNetworkInjection.p", "ExternalNetworkInjection.q"],
      :source(Source { ..source, is_external: true }),
    ),
    (
      "LinearShuntCompensator",
      ["LinearShuntCompensator.bPerSection", "ShuntCompensator.sections"],
      :shunt(Shunt { point: 1, susceptance_per_section: Fraction.of(1), sections: Fraction.of(2) }),
    ),
    ("ACLineSegment", ["ACLineSegment.r", "ACLineSegment.x", "ACLineSegment.bch"], :line(line)),
    (
      "SeriesCompensator",
      ["SeriesCompensator.r", "SeriesCompensator.x"],
      :line(Line { ..line, charging: Fraction.of(0) }),
    ),
  )
}

fn attached(class: Str) -> Text {
  equipment(class, "e", if cim.kind_of(class) is :line { ["b", "a"] } else { ["b"] })
}

fn counting_up(tags: [Str]) -> Text {
  describe("e", List.filled_by(tags.size, at => value(tags[at], "{at + 1}")).join(""))
}

test "each class is read from its own properties, which any file may give or repeat" {
  (class, tags, form) = each_class()
  files = [counting_up(tags), attached(class), describe("e", value(tags[0], "0.10E1"))]
  expect inventory_of(files.map(file => file[..]))
    == Inventory { elements: [Element { id: "e", form }], faults: [] }
}

test "every missing value is named, and a misspelled one is just missing" {
  (class, tags, _) = each_class()
  expect faults_of([attached(class)]) == tags.map(tag => "e has no {tag}").sorted()
  for tag in tags {
    given = counting_up(tags).replace("{tag}>", "{tag}0>")
    expect faults_of([attached(class), given]) == ["e has no {tag}"]
    expect forms_of([attached(class), given]) == []
  }
}

test "what isn't attached is left out, and needs no values" {
  (class, _, _) = each_class()
  body = each(
    equipment(class, "e", []),
    attached(class) + out_of_service("e"),
    attached(class) + unplug("e.1"),
    equipment(class, "e", ["a", "b", "c"]),
  )
  expect forms_of([body]) == [:left_out] and faults_of([body]) == []
}

test "an invalid or disputed value is one fault, even on what's left out" {
  (class, tags, _) = each_class()
  service = each_service("e")
  for tag in tags {
    doubts: List<(Text, Text)> = [
      (value(tag, "1 MW"), "e has an invalid {tag}, \"1 MW\""),
      (reference(tag, "1"), "e has an invalid {tag}, \"#1\""),
      (value(tag, "1.00000000000000000001"), "e has values of {tag} that disagree"),
    ]
    for (doubt, fault) in doubts {
      expect faults_of([attached(class), service, counting_up(tags), describe("e", doubt)])
        == [fault]
    }
  }
}

test "a value may have any sign, apart from a shunt's sections, even on what's left out" {
  (class, tags, _) = each_class()
  service = each_service("e")
  (text, is_below_zero) = each(
    ("-2", true),
    ("-0.5", true),
    ("-1e-400", true),
    ("-0", false),
    ("-0.0e5", false),
    ("0", false),
    ("1e-400", false),
    ("1.5", false),
  )
  for tag in tags {
    given = tags.map(other => value(other, if other == tag { text } else { "1" })).join("")
    is_fault = tag == "ShuntCompensator.sections" and is_below_zero
    expect faults_of([attached(class), service, describe("e", given)])
      == if is_fault { ["e has an invalid {tag}, \"{text}\""] } else { List<Text>() }
  }
}

test "a motor or a condenser is a load, with a machine's values" {
  given = values("e", "RotatingMachine", "p=5 q=-8") + mode("e", each("motor", "condenser"))
  expect forms_of([attached("SynchronousMachine"), given]) == [:load(1, power(5, -8))]
}

test "a switch, a busbar or a junction isn't an element, attached or not" {
  item = equipment(each("Breaker", "BusbarSection", "Junction"), "e", ["a"])
  service = each_service("e")
  expect inventory_of([item, service]) == Inventory { elements: [], faults: [] }
}

// ## Transformers

// The terminal t.3 has no winding, and the others' are named against the order of the terminals.
fn transformer(points: [Str]) -> Text {
  equipment("PowerTransformer", "t", points)
    + winding("w2", "t.1", "ratedU=400 r=1 x=2")
    + winding("w1", "t.2", "ratedU=115 r=3 x=4")
}

test "each winding is its terminal's, in the order of the ends, even on one point" {
  (far_id, far_point): (Str, Size) = each(("b", 1), ("a", 0))
  high = Winding { point: 0, rated_voltage: Fraction.of(400), impedance: impedance(1, 2) }
  low = Winding { point: far_point, rated_voltage: Fraction.of(115), impedance: impedance(3, 4) }
  item = transformer(["a", far_id])
  expect forms_of([item]) == [:transformer([high, low])] and faults_of([item]) == []

  second = sequence_number("t.1", 2)
  expect forms_of([item, second]) == [:transformer([low, high])]
}

test "an attached terminal needs exactly one winding, and any other needs none" {
  item = transformer(["a", "b", "c"])
  (third, fourth) = (winding("w3", "t.3", "ratedU=20 r=0 x=1"), winding("w4", "t.3", ""))
  ending = "PowerTransformerEnd whose TransformerEnd.Terminal is t.3"
  expect faults_of([item]) == ["t has no {ending}"] and forms_of([item]) == []
  expect faults_of([item, third]) == []
  expect faults_of([item, third, fourth]) == ["t has more than one {ending}"]
  for extra in ["", fourth[..], (third + fourth)[..]] {
    expect inventory_of([item, unplug("t.3"), extra]) == inventory_of([transformer(["a", "b"])])
  }
}

test "a transformer with one attached end needs no winding, and still can't have two there" {
  item = equipment("PowerTransformer", "t", ["a", "b"]) + unplug("t.2")
  expect faults_of([item, each("", winding("w1", "t.1", ""))]) == []
  expect forms_of([each(item, equipment("PowerTransformer", "t", ["a"]))]) == [:left_out]
  expect faults_of([item, winding("w1", "t.1", ""), winding("w2", "t.1", "")])
    == ["t has more than one PowerTransformerEnd whose TransformerEnd.Terminal is t.1"]
}

test "a winding needs all three values, and a rated voltage above 0" {
  item = transformer(["a", "b", "c"])
  expect faults_of([item, winding("w3", "t.3", "")])
    == ["r", "ratedU", "x"].map(name => "w3 has no PowerTransformerEnd.{name}")

  text = each("0", "-0.0", "-20")
  expect faults_of([item, winding("w3", "t.3", "ratedU={text} r=0 x=1"), each("", unplug("t.3"))])
    == ["w3 has an invalid PowerTransformerEnd.ratedU, \"{text}\""]
}

test "a winding that names anything but one terminal of a transformer is a fault" {
  tag = "TransformerEnd.Terminal"
  (given, fault): (Text, Text) = each(
    (reference(tag, "gone"), "has gone as its {tag}, which no file defines"),
    (reference(tag, ""), "has  as its {tag}, which no file defines"),
    (reference(tag, "t"), "has t as its {tag}, which isn't a transformer's terminal"),
    (reference(tag, "j.1"), "has j.1 as its {tag}, which isn't a transformer's terminal"),
    (value(tag, "t.1"), "has an invalid {tag}, \"t.1\""),
    (reference(tag, "t.1") + reference(tag, "j.1"), "has values of {tag} that disagree"),
  )
  network = equipment("PowerTransformer", "t", ["a"]) + equipment("Junction", "j", ["a"])
  expect faults_of([network, define("PowerTransformerEnd", "w", given)]) == ["w {fault}"]
  expect faults_of([network, define("PowerTransformerEnd", "w")]) == []
}
