import ./cim_samples { catalog_of, define, describe, position, value }

fn read_open(files: [Str]) -> (Bool?, List<Text>) {
  var faults = List<Fault>()
  is_open = catalog_of(files).objects["s"].read(:open, edit faults, value => value.to_bool())
  (is_open, faults.map(fault => fault.message))
}

test "a description may come before or after its definition, and may be repeated" {
  breaker = define("Breaker", "s")
  expect read_open([breaker, position("s", "true")]) == (true, [])
  expect read_open([position("s", "false"), position("s", "0"), breaker]) == (false, [])
  expect read_open([breaker]) == (none, [])
}

test "no file overrules another" {
  expect read_open([position("s", "true"), define("Breaker", "s"), position("s", "false")])
    == (none, ["has values of Switch.open that disagree"])
}

test "an invalid value isn't guessed at" {
  text = each("", "yes", "TRUE", "closed")
  expect read_open([define("Breaker", "s"), position("s", "false"), position("s", text)])
    == (none, ["has an invalid Switch.open, \"{text}\""])
}

test "another namespace's property isn't taken for CIM's" {
  other = `<Switch.open xmlns="urn:vendor">false</Switch.open>`
  expect read_open([define("Breaker", "s", other)]) fails Refusal {
    message: `f0:2: Switch.open is in an unknown namespace, "urn:vendor"`,
  }

  expect read_open([`<Breaker rdf:ID="s" Switch.open="true"/>`]) fails Refusal {
    message: `f0:2: Switch.open is in an unknown namespace, ""`,
  }
}

test "a vendor's own property is skipped" {
  other = `<Switch.color xmlns="urn:vendor">red</Switch.color>`
  expect read_open([define("Breaker", "s", other), position("s", "false")]) == (false, [])
}

test "a description can't change a class" {
  as_breaker = `<Breaker rdf:about="#l"><Switch.open>false</Switch.open></Breaker>`
  line = define("ACLineSegment", "l")
  object = catalog_of(each([as_breaker, line[..]], [line[..], as_breaker])).objects["l"]
  expect object.has(:open) and object.kind == :line
}

test "two regions can't define one id, unless it's a base voltage" {
  point = define("ConnectivityNode", "x")
  base = define("BaseVoltage", "x")
  expect catalog_of([point, point]) fails Refusal { message: "f1:2: x is already defined at f0:2" }
  expect catalog_of([base, point]) fails Refusal { .. }
  expect catalog_of([point, base]) fails Refusal { .. }
  expect catalog_of([base, base]).objects.size == 1
}

test "a known class in an unknown namespace is refused" {
  expect catalog_of([`<BoundaryJoin xmlns="urn:typo" rdf:ID="j"/>`]) fails Refusal {
    message: `f0:2: BoundaryJoin is in an unknown namespace, "urn:typo"`,
  }
}

test "a position for a switch that no file defines is a fault, and a header isn't" {
  header =
    `<FullModel xmlns="urn:md" rdf:about="urn:uuid:1"><Model.version>1</Model.version></FullModel>`
  expect catalog_of([header, position("s", "true")]).undefined()
    == [Fault { place: "f1:2", id: "#s", message: "is described, but no file defines it" }]
}

test "an object with two names gets the same one in any order" {
  first = define("Breaker", "s", value("IdentifiedObject.name", "West"))
  second = describe("s", value("IdentifiedObject.name", "East"))
  expect catalog_of([first, second]).objects["s"].name() == "East"
  expect catalog_of([second, first]).objects["s"].name() == "East"
}

fn rivals_of_x(files: [Str]) -> List<Text> { catalog_of(files).objects["x"].rival_classes }

test "a class counts the same however RDF writes it" {
  classes: List<Str> = ["Breaker", "Switch", "ACLineSegment", "Terminal", "Equipment"]
  (first, second) = (each(classes), each(classes))
  expected = rivals_of_x([define(first, "x"), "<{second} rdf:about=\"#x\"/>"])

  address = "http://iec.ch/TC57/CIM100#{second}"
  (attribute, child) =
    each(("rdf:type=\"{address}\"", ""), ("", "<rdf:type rdf:resource=\"{address}\"/>"))
  expect rivals_of_x(["<{first} rdf:ID=\"x\" {attribute}>{child}</{first}>"]) == expected

  description = "<rdf:Description rdf:about=\"#x\" {attribute}>{child}</rdf:Description>"
  expect rivals_of_x([description, define(first, "x")]) == expected
  expect catalog_of([description]).undefined().is_empty() == (second == "Equipment")
}

test "an empty name doesn't hide another file's" {
  first = define("Breaker", "s", value("IdentifiedObject.name", "West"))
  second = describe("s", value("IdentifiedObject.name", ""))
  expect catalog_of([first, second]).objects["s"].name() == "West"
}
