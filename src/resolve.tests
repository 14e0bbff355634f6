import ./cim_samples {
  base_voltage, catalog_of, define, describe, each_service, equipment, fault_texts, in_unit, join,
  level, mode, out_of_service, own_voltage, point, position, reference, sequence_number, unplug,
  value,
}

// Resolves these files after one that has the points a and b, at 110 kV.
fn model_of(files: [Str], opened: [Text] = [], closed: [Text] = []) -> Model {
  base = level("hv", "110") + point("a", "hv") + point("b", "hv")
  objects = catalog_of([base[..]] + files)
  resolve(objects, Trial.of(objects, opened, closed))
}

fn faults_of(files: [Str]) -> List<Text> { fault_texts(model_of(files).faults) }

fn only_item(files: [Str]) -> Equipment { model_of(files).grid.equipment[0] }

fn links_of(files: [Str]) -> List<Link> { only_item(files).ends.map(end => end.link) }

test "references are followed across files" {
  model =
    model_of([position("s", "false"), equipment("Breaker", "s", ["b", "a"]), join("j", ["b", "a"])])
  expect model.faults == [] and model.grid.joins == [Join { points: [0, 1] }]
  first = End { link: :at(1), terminal: "s.1", sequence_number: 1 }
  second = End { link: :at(0), terminal: "s.2", sequence_number: 2 }
  expect model.grid.equipment
    == [Equipment { id: "s", class: "Breaker", role: :switch(:closed), ends: [first, second] }]
}

test "a point has its level's voltage, to the nearest volt, even inside a bay" {
  model = model_of([
    level("mv", "13.800000190734863") + define("Bay", "bay", reference("Bay.VoltageLevel", "mv")),
    point("c", "bay") + define("Line", "route") + point("d", "route"),
  ])
  expect model.faults == []
  expect model.grid.points.map(point => point.voltage) == [110, 110, 13.8, none]
}

test "a voltage has to be a positive number" {
  text = each("", "0", "-110", "0.0001", "NaN", "inf", "1e300", "110 kV")
  expect faults_of([level("x", text)])
    == ["x-base has an invalid BaseVoltage.nominalVoltage, \"{text}\""]
}

test "regions that repeat a base voltage have to agree on it, in either order" {
  (same, other) = (base_voltage("hv-base", "110.0"), base_voltage("hv-base", "132"))
  expect model_of([same]) == model_of([])

  files: [Str; 2] = each([same[..], other[..]], [other[..], same[..]])
  expect faults_of(files) == ["hv-base has values of BaseVoltage.nominalVoltage that disagree"]
  expect model_of(files).grid.points.map(point => point.voltage) == [none, none]
}

test "a base voltage may get its value from any of its definitions" {
  bare = define("BaseVoltage", "kv")
    + define("VoltageLevel", "mv", reference("VoltageLevel.BaseVoltage", "kv"))
    + point("c", "mv")
  full = base_voltage("kv", "20")
  model = model_of(each([bare[..], full[..]], [full[..], bare[..]]))
  expect model.faults == [] and model.grid.points[2].voltage == 20
  expect faults_of([bare]) == ["kv has no BaseVoltage.nominalVoltage"]
}

test "a switch's normal position doesn't stand in for its present one" {
  normal = describe("s", value("Switch.normalOpen", "false"))
  expect only_item([equipment("Breaker", "s", ["a", "b"]), normal]).role == :switch(:unknown)
}

test "ends are in the order of their sequence numbers" {
  numbers = sequence_number("l.1", 2) + sequence_number("l.2", 1)
  expect links_of([equipment("ACLineSegment", "l", ["a", "b"]), numbers]) == [:at(1), :at(0)]
}

test "a line's second terminal is its second end, even if the first has no number or is missing" {
  second = sequence_number("l.1", 2)
  expect links_of([equipment("ACLineSegment", "l", ["a", "b"]), second]) == [:at(1), :at(0)]
  expect links_of([equipment("ACLineSegment", "l", ["a"]), second]) == [:loose, :at(0)]
}

test "each terminal is the end that its number says, whichever of the others have numbers" {
  numbers: List<Size> = each([1, 2, 3], [1, 3, 2], [2, 1, 3], [2, 3, 1], [3, 1, 2], [3, 2, 1])
  is_given = [each(true, false), each(true, false), each(true, false)]
  var file = point("c", "hv") + equipment("PowerTransformer", "t", ["a", "b", "c"])
  for at, number in numbers {
    if not is_given[at] { continue }
    file.add(sequence_number("t.{at + 1}", number))
  }

  links = links_of([file])
  expect links.size == 3
  for at, number in numbers {
    if is_given[at] { expect links[number - 1] == :at(at) }
  }

  // The rest are in the order of their ids.
  rest = links.filter_map(link => if link is :at(at) and not is_given[at] { at } else { none })
  expect rest.is_sorted() and rest.size == is_given.count(given => not given)
}

test "an end can be missing, disconnected or out of service" {
  line = equipment("ACLineSegment", "l", ["a", "b"])
  expect links_of([equipment("ACLineSegment", "l", ["a"])]) == [:at(0), :loose]
  expect links_of([line, unplug("l.1")]) == [:disconnected(0), :at(1)]
  expect links_of([line, out_of_service("l")]) == [:disconnected(0), :disconnected(1)]
}

test "a closed switch is attached only while it's in service and connected" {
  switch = equipment("Breaker", "s", ["a", "b"]) + position("s", "false")
  (id, flag, off_links): (Str, Str, List<Link>) = each(
    ("s", "Equipment.inService", [:disconnected(0), :disconnected(1)]),
    ("s.2", "ACDCTerminal.connected", [:at(0), :disconnected(1)]),
  )
  (on, off) = (describe(id, value(flag, "true")), describe(id, value(flag, "false")))
  expect links_of([switch, on]) == [:at(0), :at(1)] and faults_of([switch, on]) == []
  expect links_of([switch, off]) == off_links and faults_of([switch, off]) == []
}

test "a flag that's invalid or disputed is a fault, and its connection is left out" {
  item = equipment(each("Breaker", "ACLineSegment"), "e", ["a", "b"])
  (id, flag, links): (Str, Str, List<Link>) = each(
    ("e", "Equipment.inService", [:disconnected(0), :disconnected(1)]),
    ("e.2", "ACDCTerminal.connected", [:at(0), :disconnected(1)]),
  )
  (doubt, message): (Text, Text) = each(
    (value(flag, "yes"), "has an invalid {flag}, \"yes\""),
    (reference(flag, "true"), "has an invalid {flag}, \"#true\""),
    (value(flag, "true") + value(flag, "false"), "has values of {flag} that disagree"),
    (value(flag, "false") + value(flag, "true"), "has values of {flag} that disagree"),
  )
  expect links_of([item, describe(id, doubt)]) == links
  expect faults_of([item, describe(id, doubt)]) == ["{id} {message}"]
}

test "a machine is a source only while it's a generator" {
  (name, role): (Str, Role) = each(("generator", :source), ("motor", :load), ("condenser", :load))
  machine = equipment("SynchronousMachine", "g", ["a"])
  expect only_item([machine, mode("g", name)]).role == role

  // Only the word after the last dot counts.
  short = describe("g", reference("SynchronousMachine.operatingMode", "Mode.{name}"))
  expect model_of([machine, short]) == model_of([machine, mode("g", name)])
}

test "a machine whose mode is invalid or disputed is a fault, and isn't a source" {
  tag = "SynchronousMachine.operatingMode"
  modes = each(
    reference(tag, "Mode.idle"),
    value(tag, "generator"),
    reference(tag, "Mode.generator") + reference(tag, "Mode.motor"),
    reference(tag, "Mode.condenser") + reference(tag, "Mode.motor"),
  )
  model = model_of([equipment("SynchronousMachine", "g", ["a"]), describe("g", modes)])
  expect model.grid.equipment[0].role == :load and model.faults.map(fault => fault.id) == ["g"]
}

test "any mode on another source is one fault, and changes nothing" {
  class = each("ExternalNetworkInjection", "EnergySource")
  tag = each("SynchronousMachine.operatingMode", "EnergySource.operatingMode")
  modes = each(
    reference(tag, "Mode.generator"),
    reference(tag, "Mode.motor"),
    reference(tag, "Mode.condenser"),
    reference(tag, "Mode.idle"),
    reference(tag, "Mode.generator") + reference(tag, "Mode.motor"),
  )
  source = equipment(class, "g", ["a"])
  expect faults_of([source, describe("g", modes)]) == ["g has {tag}, but is of class {class}"]
  expect only_item([source, describe("g", modes)]) == only_item([source])
}

test "a broken reference is a fault" {
  expect faults_of([equipment("EnergySource", "g", ["z"])])
    == ["g.1 has z as its Terminal.ConnectivityNode, which no file defines"]
  expect faults_of([point("c", "a")]) == [
    "c has a as its ConnectivityNode.ConnectivityNodeContainer, which is of class ConnectivityNode",
  ]
  expect faults_of([define("Terminal", "t")]) == ["t has no Terminal.ConductingEquipment"]
  expect faults_of([define("Bay", "y", `<Bay.VoltageLevel rdf:resource="other.xml#hv"/>`)])
    == [`y has an invalid Bay.VoltageLevel, "other.xml#hv"`]
  expect faults_of([define("Bay", "y", value("Bay.VoltageLevel", "#hv"))])
    == [`y has an invalid Bay.VoltageLevel, "#hv"`]
}

test "a join needs two points that exist" {
  expect faults_of([join("j", ["a", "a"])]) == ["j joins fewer than two points"]
  expect faults_of([join("j", ["a", "b", "z"])])
    == ["j has z as its BoundaryJoin.ConnectivityNode, which no file defines"]
}

test "a join may have a name, and a point of it has to be a reference" {
  name = describe("j", value("IdentifiedObject.name", "Border"))
  expect model_of([join("j", ["a", "b"]), name]) == model_of([join("j", ["a", "b"])])
  text = describe("j", value("st:BoundaryJoin.ConnectivityNode", "#b"))
  expect faults_of([join("j", ["a", "b"]), text])
    == [`j has an invalid BoundaryJoin.ConnectivityNode, "#b"`]
}

test "a join or a terminal whose class is misspelled is a fault" {
  expect faults_of([
    join("j", ["a", "b"])
      .replace("st:BoundaryJoin ", "st:Join ")
      .replace("st:BoundaryJoin>", "st:Join>"),
  ]) == ["j has BoundaryJoin.ConnectivityNode, but is of class Join"]
  expect faults_of([define("Termnial", "t", reference("Terminal.ConnectivityNode", "a"))])
    == ["t has Terminal.ConnectivityNode, but is of class Termnial"]
}

test "a join whose third point is misspelled is a fault, and still joins the other two" {
  (prefix, tag) = (each("st:", ""), each("BoundaryJoin.ConectivityNode", "BoundaryJoin.Point"))
  third = point("c", "hv") + join("j", ["a", "b"]) + describe("j", reference(prefix + tag, "c"))
  expect faults_of([third])
    == ["j has {tag}, which may be a misspelling of BoundaryJoin.ConnectivityNode"]
  expect model_of([third]).grid.joins == [Join { points: [0, 1] }]
}

test "a join that's misspelled throughout is a fault" {
  expect faults_of([join("j", ["a", "b"]).replace("BoundaryJoin", "BorderJoin")])
    == ["j has BorderJoin.ConnectivityNode, but is of class BorderJoin"]
}

test "a misspelled flag is a fault, and puts the connection in doubt" {
  switch = equipment("Breaker", "s", ["a", "b"]) + position("s", "false")
  expect only_item([switch, describe("s", value("Switch.opne", "true"))]).role == :switch(:unknown)

  old_name = describe("s.1", value("Terminal.connected", "false"))
  expect links_of([switch, old_name]) == [:disconnected(0), :at(1)]
  expect faults_of([switch, old_name])
    == ["s.1 has Terminal.connected, which may be a misspelling of ACDCTerminal.connected"]

  motor = describe("g", reference("SynchronousMachine.operatingmode", "Mode.motor"))
  expect only_item([equipment("SynchronousMachine", "g", ["a"]), motor]).role == :load
}

test "a switch that another file takes for a line is a fault, and connects nothing" {
  switch = equipment("Breaker", "s", ["a", "b"]) + position("s", "false")
  as_line = `<ACLineSegment rdf:about="#s"/>`
  files: [Str; 2] = each([switch[..], as_line], [as_line, switch[..]])
  expect faults_of(files) == ["s is of class Breaker, but is described as ACLineSegment"]
  expect links_of(files) == [:disconnected(0), :disconnected(1)]
}

test "a description may use a more general class" {
  switch = equipment("Breaker", "s", ["a", "b"]) + position("s", "false")
  class = each("Switch", "Equipment")
  general = "<{class} rdf:about=\"#s\">{value("Equipment.inService", "true")}</{class}>"
  expect model_of([general, switch]) == model_of([switch])
}

test "a description of a supported class needs a definition, even if none of it is read" {
  expect faults_of([`<Breaker rdf:about="#s"><Switch.locked>true</Switch.locked></Breaker>`])
    == ["#s is described, but no file defines it"]
}

test "a flag on the wrong kind of object is a fault, and that object connects nothing" {
  line = equipment("ACLineSegment", "l", ["a", "b"])
  (id, class, flag, links): (Str, Str, Str, List<Link>) = each(
    ("l", "ACLineSegment", "Switch.open", [:disconnected(0), :disconnected(1)]),
    ("l", "ACLineSegment", "ACDCTerminal.connected", [:disconnected(0), :disconnected(1)]),
    ("l.1", "Terminal", "Switch.open", [:disconnected(0), :at(1)]),
    ("l.1", "Terminal", "Equipment.inService", [:disconnected(0), :at(1)]),
  )
  misplaced = describe(id, value(flag, each("true", "false")))
  expect faults_of([line, misplaced]) == ["{id} has {flag}, but is of class {class}"]
  expect links_of([line, misplaced]) == links
}

test "a join with a flag is a fault, and joins nothing" {
  flag = each("Switch.open", "ACDCTerminal.connected", "Equipment.inService")
  flagged = join("j", ["a", "b"]) + describe("j", value(flag, "false"))
  expect faults_of([flagged]) == ["j has {flag}, but is of class BoundaryJoin"]
  expect model_of([flagged]).grid.joins == [Join { points: [] }]
}

const dc_terminals: List<Str> = ["DCTerminal", "ACDCConverterDCTerminal"]

test "each property is a fault on every class that it isn't read from" {
  unsupported = dc_terminals + ["GeneratingUnit", "ACDCTerminal", "DCBaseTerminal", "DCNode"]
  equipment_classes: List<Str> = [
    "Breaker", "ACLineSegment", "PowerTransformer", "EnergySource", "ConformLoad", "Junction",
    "SynchronousMachine", "ExternalNetworkInjection",
  ]
  (tag, owners): (Str, List<Str>) = each(
    ("BaseVoltage.nominalVoltage", ["BaseVoltage"]),
    ("VoltageLevel.BaseVoltage", ["VoltageLevel"]),
    ("Bay.VoltageLevel", ["Bay"]),
    ("ConnectivityNode.ConnectivityNodeContainer", ["ConnectivityNode"]),
    ("Terminal.ConductingEquipment", ["Terminal"]),
    ("Terminal.ConnectivityNode", ["Terminal"]),
    ("ACDCTerminal.sequenceNumber", dc_terminals + ["Terminal"]),
    ("ACDCTerminal.connected", dc_terminals + ["Terminal"]),
    ("Equipment.inService", equipment_classes + unsupported),
    ("ConductingEquipment.BaseVoltage", equipment_classes + unsupported),
    ("Switch.open", ["Breaker"]),
    ("SynchronousMachine.operatingMode", ["SynchronousMachine"]),
    ("RotatingMachine.GeneratingUnit", unsupported + ["SynchronousMachine"]),
    ("BoundaryJoin.ConnectivityNode", ["BoundaryJoin"]),
  )
  others: List<Str> = ["BaseVoltage", "VoltageLevel", "Bay", "Line", "ConnectivityNode", "Terminal"]
  for class in equipment_classes + others + unsupported + ["BoundaryJoin"] {
    faults = faults_of([define(class, "x", value(tag, "1"))])
    expect faults.has("x has {tag}, but is of class {class}") == not owners.has(class)
  }
}

test "an unknown class is a fault only if it has a terminal" {
  expect model_of([define("Region", "r")]) == model_of([])
  expect faults_of([equipment("Recloser", "r", ["a", "b"])])
    == ["r is of class Recloser, which isn't supported"]
}

test "a DC terminal's flag and number change nothing, whatever they are" {
  class = each(dc_terminals)
  tag = each("ACDCTerminal.connected", "ACDCTerminal.sequenceNumber", "ACDCTerminal.conected")
  given = each(
    value(tag, "0"),
    value(tag, "maybe"),
    value(tag, "1") + value(tag, "0"),
    reference(tag, "a"),
  )
  item = each(define(class, "d"), equipment(class, "d", ["a"]))
  expect model_of([item, describe("d", given)]) == model_of([item])
}

test "a description that calls it a DC terminal doesn't hide a flag" {
  class = each(dc_terminals)
  line = equipment("ACLineSegment", "l", ["a", "b"])
  id = each("l.1", "l", "gone")
  flag = value("ACDCTerminal.connected", "false")
  described = "<{class} rdf:about=\"#{id}\">{flag}</{class}>"
  expect model_of([line, described]) == model_of([line, describe(id, flag)])
}

test "a converter with an ordinary terminal is still a fault" {
  pole = define(
    "ACDCConverterDCTerminal",
    "c.dc",
    reference("ACDCConverterDCTerminal.DCConductingEquipment", "c")
      + value("ACDCTerminal.connected", "true"),
  )
  expect faults_of([equipment("VsConverter", "c", ["a"]), pole])
    == ["c is of class VsConverter, which isn't supported"]
}

test "only a transformer can have extra terminals" {
  expect faults_of([equipment("PowerTransformer", "t", ["a", "b", "b"])]) == []
  expect faults_of([equipment("Breaker", "s", ["a", "b", "b"])])
    == ["s has 3 terminals, and should have 2"]
}

test "equipment with an extra terminal connects nothing, since any of them could be the stray" {
  closed = equipment("Breaker", "s", ["a", "b", "b"]) + position("s", "false")
  item = each(closed, equipment("ACLineSegment", "l", ["a", "b", "b"]))
  expect links_of([item]) == [:disconnected(0), :disconnected(1), :disconnected(1)]

  source = equipment("EnergySource", "g", ["a", "b"])
  expect links_of([source]) == [:disconnected(0), :disconnected(1)]
  expect faults_of([source]) == ["g has 2 terminals, and should have 1"]
}

test "a flag that's an attribute with no class is a fault, as it is in an element" {
  switch = equipment("Breaker", "s", ["a", "b"]) + position("s", "false")
  flag = each(`xmlns:cim="http://iec.ch/TC57/CIM100#" cim:connected="false"`, `connected="false"`)
  unplugged = "<Terminal rdf:about=\"#s.1\" {flag}/>"
  expect links_of([switch, unplugged]) == [:disconnected(0), :at(1)]
  expect faults_of([switch, unplugged])
    == ["s.1 has connected, which may be a misspelling of ACDCTerminal.connected"]
}

test "a switch that rdf:type takes for a line is a fault, and connects nothing" {
  switch = equipment("Breaker", "s", ["a", "b"]) + position("s", "false")
  as_line = describe("s", `<rdf:type rdf:resource="http://iec.ch/TC57/CIM100#ACLineSegment"/>`)
  expect faults_of([switch, as_line])
    == ["s is of class Breaker, but is described as ACLineSegment"]
  expect links_of([switch, as_line]) == [:disconnected(0), :disconnected(1)]
}

test "a switch that only rdf:type calls one is a fault" {
  class = `<rdf:type rdf:resource="http://iec.ch/TC57/CIM100#Breaker"/>`
  expect faults_of([define("rdf:Description", "s", class)])
    == ["s is of class Description, but is described as Breaker"]
}

test "a property that's given its object's own class, or its parent's, is a fault" {
  network =
    equipment("ACLineSegment", "l", ["a", "b"]) + equipment("SynchronousMachine", "g", ["a"])
  (id, tag, intended) = each(
    ("l.1", "Terminal.sequenceNumber", "ACDCTerminal.sequenceNumber"),
    ("l.1", "ACDCTerminal.ConnectivityNode", "Terminal.ConnectivityNode"),
    ("l.1", "Terminal.Connected", "ACDCTerminal.connected"),
    ("g", "EnergySource.operatingMode", "SynchronousMachine.operatingMode"),
  )
  expect faults_of([network, describe(id, value(tag, "0"))])
    == ["{id} has {tag}, which may be a misspelling of {intended}"]
}

test "any equipment but a transformer may have a voltage of its own" {
  class = each(
    "Breaker",
    "SeriesCompensator",
    "PowerTransformer",
    "EnergySource",
    "ConformLoad",
    "Junction",
  )
  item = equipment(class, "e", ["a"])
  expect only_item([item]).voltage is none

  model = model_of([own_voltage("e", "mv"), item, own_voltage("e", "mv"), level("mv", "20")])
  expect model.faults == []
  expect model.grid.equipment[0].voltage == if class == "PowerTransformer" { none } else { 20 }
}

test "equipment's voltage that's in doubt is a fault, is left out, and disconnects nothing" {
  tag = "ConductingEquipment.BaseVoltage"
  sound = reference(tag, "hv-base")
  slip = each("ConductingEquipment.BaseVoltge", "Breaker.BaseVoltage", "Equipment.BaseVoltage")
  (doubt, message): (Text, Text) = each(
    (reference(tag, "gone"), "has gone as its {tag}, which no file defines"),
    (reference(tag, "hv"), "has hv as its {tag}, which is of class VoltageLevel"),
    (value(tag, "110"), "has an invalid {tag}, \"110\""),
    (sound + reference(tag, "mv-base"), "has values of {tag} that disagree"),
    (sound + reference(slip, "hv-base"), "has {slip}, which may be a misspelling of {tag}"),
  )
  item = level("mv", "20") + equipment(each("Breaker", "PowerTransformer"), "e", ["a", "b"])
  expect faults_of([item, describe("e", doubt)]) == ["e {message}"]
  expect only_item([item, describe("e", doubt)]) == only_item([item])
}

test "equipment's voltage on a terminal, a point or a join is a fault, and changes nothing" {
  network = level("mv", "20") + equipment("ACLineSegment", "l", ["a", "b"]) + join("j", ["a", "b"])
  id = each("l.1", "a", "j")
  model = model_of([network, own_voltage(id, "mv")])
  expect model.faults.map(fault => fault.id) == [id] and model.grid == model_of([network]).grid
}

type Stub = attached | unplugged | no_point | unplugged_with_no_point | missing

fn stub_terminal(id: Str, stub: Stub) -> Text {
  if stub is :missing { return "" }
  var properties = reference("Terminal.ConductingEquipment", "e")
  if stub is :attached | :unplugged { properties.add(reference("Terminal.ConnectivityNode", "a")) }
  if stub is :unplugged | :unplugged_with_no_point {
    properties.add(value("ACDCTerminal.connected", "false"))
  }

  define("Terminal", id, properties)
}

test "a missing end is a fault on a closed switch, in service or not, and on nothing else" {
  (class, is_open): (Str, Str?) = each(
    ("Fuse", "false"),
    ("Fuse", "true"),
    ("Fuse", none),
    ("ACLineSegment", none),
    ("PowerTransformer", none),
  )
  stubs = [each(Stub.all), each(Stub.all)]
  var file = define(class, "e", value("Equipment.inService", each("true", "false")))
  if is_open is some(text) { file.add(position("e", text)) }
  for at, stub in stubs { file.add(stub_terminal("e.{at}", stub)) }

  is_fault = is_open == "false" and not stubs.all(stub => stub is :attached | :unplugged)
  expect model_of([file]).faults.map(fault => fault.id)
    == if is_fault { ["e"] } else { List<Text>() }
}

// ## A machine's unit

const unit_tag = "RotatingMachine.GeneratingUnit"

fn stopped_unit(id: Str) -> Text {
  define("HydroGeneratingUnit", id, value("Equipment.inService", "false"))
}

test "a reference to a unit that's in doubt is a fault, and the machine is attached to nothing" {
  slip = each("RotatingMachine.GeneratingUnt", "SynchronousMachine.GeneratingUnit")
  (doubt, message): (Text, Text) = each(
    (reference(unit_tag, "gone"), "has gone as its {unit_tag}, which no file defines"),
    (reference(unit_tag, "hv"), "has hv as its {unit_tag}, which is of class VoltageLevel"),
    (reference(unit_tag, "g"), "has g as its {unit_tag}, which is of class SynchronousMachine"),
    (value(unit_tag, "u"), "has an invalid {unit_tag}, \"u\""),
    (reference(unit_tag, "u") + reference(unit_tag, "v"), "has values of {unit_tag} that disagree"),
    (reference(slip, "u"), "has {slip}, which may be a misspelling of {unit_tag}"),
  )
  item = equipment("SynchronousMachine", "g", ["a"])
    + each_service("g")
    + define("GeneratingUnit", "u")
    + define("GeneratingUnit", "v")
  expect faults_of([item, describe("g", doubt)]) == ["g {message}"]
  expect links_of([item, describe("g", doubt)]) == [:disconnected(0)]
}

test "a unit whose service is in doubt is one fault, and none if no machine names it" {
  flag = "Equipment.inService"
  (doubt, message): (Text, Text) = each(
    (value(flag, "no"), "has an invalid {flag}, \"no\""),
    (value(flag, "true") + value(flag, "false"), "has values of {flag} that disagree"),
    (value("Unit.inService", "true"), "has Unit.inService, which may be a misspelling of {flag}"),
  )
  machines =
    equipment("SynchronousMachine", "g", ["a"]) + equipment("SynchronousMachine", "h", ["b"])
  unit = define("GeneratingUnit", "u", doubt)
  expect model_of([machines, unit]) == model_of([machines])

  links = in_unit("g", "u") + in_unit("h", "u")
  expect faults_of([machines, unit, links]) == ["u {message}"]
  expect model_of([machines, unit, links]).grid.equipment.map(item => item.ends[0].link)
    == [:disconnected(0), :disconnected(1)]

  wired = equipment("GeneratingUnit", "u", ["a"]) + describe("u", doubt)
  expect faults_of([machines, wired, links])
    == ["u {message}", "u is of class GeneratingUnit, which isn't supported"]
}

test "a unit on another supported class is a fault, and changes nothing" {
  class = each("ExternalNetworkInjection", "EnergySource", "ConformLoad", "Breaker")
  item = equipment(class, "e", ["a"]) + stopped_unit("u")
  link = in_unit("e", each("u", "gone"))
  expect faults_of([item, link]) == ["e has {unit_tag}, but is of class {class}"]
  expect only_item([item, link]) == only_item([item])
}

test "a unit on an unsupported class is skipped, however it's given" {
  item = stopped_unit("u")
    + each(define("AsynchronousMachine", "e"), equipment("AsynchronousMachine", "e", ["a"]))
  link = each(
    reference(unit_tag, "u"),
    reference(unit_tag, "gone") + reference(unit_tag, "a"),
    value(unit_tag, "u"),
    reference("RotatingMachine.GeneratingUnt", "u"),
  )
  expect model_of([item, describe("e", link)]) == model_of([item])
}

test "a unit that's given to an id which no file defines is a fault" {
  expect faults_of([stopped_unit("u"), in_unit("g", "u")])
    == ["#g is described, but no file defines it"]
}

// ## A trial

// Resolves these files with the switch s in a trial's position.
fn model_with_s(files: [Str], is_open: Bool) -> Model {
  if is_open { model_of(files, opened: ["s"]) } else { model_of(files, closed: ["s"]) }
}

test "a named switch is read as if the files gave it that position, whatever else is so" {
  other = equipment("Breaker", "other", ["a", "b"]) + position("other", "false")
  breaker = equipment("Breaker", "s", ["a", "b"])
  body = other + each(
    breaker,
    breaker + out_of_service("s"),
    breaker + unplug("s.1"),
    breaker + `<ACLineSegment rdf:about="#s"/>`,
    equipment("Breaker", "s", ["a"]),
    equipment("Breaker", "s", ["a", "b", "a"]),
  )
  is_open = each(true, false)
  given: Text = each("", position("s", "true"), position("s", "false"))
  tried = model_with_s([body, given], is_open)
  edited = model_of([body, position("s", "{is_open}")])
  expect tried.grid == edited.grid and tried.faults == edited.faults
}

test "closing a switch that has a missing end is a fault, and opening it isn't" {
  stub = equipment("Breaker", "s", ["a"])
  expect model_of([stub, position("s", "true")], closed: ["s"]).faults.map(fault => fault.message)
    == ["is a closed switch with an end that has no point"]
  expect model_of([stub, position("s", "false")], opened: ["s"]).faults == []
}

test "a named switch moves, but its disputed, invalid or misspelled position is still a fault" {
  breaker = equipment("Breaker", "s", ["a", "b"])
  given = each(
    position("s", "true") + position("s", "false"),
    position("s", "ajar"),
    describe("s", value("Switch.opne", "true")),
  )
  (is_open, role): (Bool, Role) = each((true, :switch(:open)), (false, :switch(:closed)))
  tried = model_with_s([breaker, given], is_open)
  expect tried.grid.equipment[0].role == role
  expect tried.faults.size == 1 and tried.faults == model_of([breaker, given]).faults
}
