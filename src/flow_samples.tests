// Writes equipment with its electrical values, for the tests, and makes a case of it.
import ./cim_samples { catalog_of, equipment, values, winding }
import ./elements { Inventory }
import ./power_flow { Case }
import ./resolve
import ./study { Study }
import ./switching { Trial }

// Reads each body as a file.
pub fn case_from(bodies: [Str], opened: [Text] = []) -> Case {
  files = catalog_of(bodies, :power_flow)
  model = resolve.resolve(files, Trial.of(files, opened, []))
  inventory = Inventory.of(files, model.grid)
  Case.of(Study.of(model), inventory)
}

pub fn load(id: Str, at: Str, pairs: Str) -> Text {
  equipment("EnergyConsumer", id, [at]) + values(id, "EnergyConsumer", pairs)
}

pub fn shunt(id: Str, at: Str, susceptance: Str, sections: Str) -> Text {
  equipment("LinearShuntCompensator", id, [at])
    + values(id, "LinearShuntCompensator", "bPerSection={susceptance}")
    + values(id, "ShuntCompensator", "sections={sections}")
}

pub fn machine(id: Str, at: Str, p: Str, q: Str = "2") -> Text {
  equipment("SynchronousMachine", id, [at]) + values(id, "RotatingMachine", "p={p} q={q}")
}

pub fn injection(id: Str, at: Str, p: Str) -> Text {
  equipment("ExternalNetworkInjection", id, [at])
    + values(id, "ExternalNetworkInjection", "p={p} q=0")
}

pub fn line(id: Str, ends: [Str], pairs: Str = "r=1.21 x=12.1 bch=0") -> Text {
  equipment("ACLineSegment", id, ends) + values(id, "ACLineSegment", pairs)
}

// Each end has a point and its winding's values.
pub fn transformer(id: Str, ends: [(Str, Str)]) -> Text {
  var text = equipment("PowerTransformer", id, ends.map(end => end.0))
  for at, (_, pairs) in ends { text.add(winding("{id}.w{at + 1}", "{id}.{at + 1}", pairs)) }
  text
}
