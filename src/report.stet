// Writes a study as tables.
import csv
import printf
import unicode
import ./grid { End, Kilovolts }
import ./study { Study }
import ./verdict { Problem }

// The first row has the headings.
type Rows = List<List<Text>>

pub fn text(study: Study) -> Text {
  sections = [
    section("Buses", bus_rows(study)),
    section("Lines and transformers", line_rows(study)),
    section("Dangling equipment", dangling_rows(study)),
    section("Unsupplied islands", unsupplied_rows(study)),
    verdict_text(study),
  ]

  sections.join("\n")
}

pub type Table = buses | lines

// It's for a program to load, so a name is written as it is, even if it looks like a formula.
pub fn csv_text(study: Study, wanted: Table) -> Text {
  rows = match wanted {
    :buses => bus_rows(study)
    :lines => line_rows(study)
  }

  var writer = csv.Writer.for_programs(',', line_ending: :lf)
  for row in rows { writer.write_row(row) }
  writer.take_text()
}

fn section(title: Str, rows: Rows) -> Text {
  if rows.size == 1 { return "{title}: none\n" }
  "{title}: {rows.size - 1}\n{line_up(rows)}"
}

// Every row is padded to the widest cell of each column, apart from the last. So a row with a
// longer cell than this isn't lined up with the others.
const max_aligned_bytes = 256

fn can_align(row: [Text]) -> Bool {
  row[..row.size - 1].all(cell => cell.size <= max_aligned_bytes)
}

fn line_up(rows: Rows) -> Text {
  aligned = unicode.format_table(rows.filter(row => can_align(row)), [])
  lines = aligned.lines()
  var output = "", next = 0
  for row in rows {
    if can_align(row) {
      output.add("{lines[next]}\n")
      next += 1
    } else {
      output.add(unicode.format_table([row], []))
    }
  }

  output
}

fn bus_label(bus: Size) -> Text { "B{bus + 1}" }

fn island_label(island: Size) -> Text { "I{island + 1}" }

const unknown_kilovolts = "?"

fn kilovolts_text(voltage: Kilovolts) -> Text { voltage.text().without_trailing_zeros() }

fn levels_text(study: Study, members: [Size]) -> Text {
  levels = study.voltages.levels(members).map(voltage => kilovolts_text(voltage))
  if levels.is_empty() { unknown_kilovolts } else { levels.join("/") }
}

fn bus_rows(study: Study) -> Rows {
  var rows: Rows = [["Bus", "kV", "Island", "Name", "Points"]]
  for bus, members in study.buses.members() {
    points = members.map(point => study.grid.points[point])
    name = points.first_where(point => not point.name.is_empty())?.name else ""
    island = island_label(study.islands.of[members[0]])
    ids = points.map(point => point.id)
    rows.push([bus_label(bus), levels_text(study, members), island, name, ids.join(" ")])
  }

  rows
}

fn end_label(study: Study, end: End) -> Text {
  if end.link is :at(point) { bus_label(study.buses.of[point]) } else { "-" }
}

fn line_rows(study: Study) -> Rows {
  var rows: Rows = [["Id", "Class", "From", "To", "Name"]]
  for branch in study.branches {
    buses = branch.ends.map(end => end_label(study, end))
    rows.push([branch.id, branch.class, buses[0], buses[1..].join(" "), branch.name])
  }

  rows
}

fn dangling_rows(study: Study) -> Rows {
  var rows: Rows = [["Id", "Class", "Reason", "Name"]]
  for found in study.dangling {
    reason: Text = match found.reason {
      :loose => "an end has no point"
      :disconnected => "disconnected or out of service"
      :dead_end(point) => "nothing else is at {study.grid.points[point].id}"
    }

    item = study.grid.equipment[found.item]
    rows.push([item.id, item.class, reason, item.name])
  }

  rows
}

fn unsupplied_rows(study: Study) -> Rows {
  var rows: Rows = [["Island", "Buses"]]
  for island, members in study.islands.members() {
    if study.is_supplied[island] { continue }
    buses = study.buses.holding(members)
    rows.push([island_label(island), buses.map(bus => bus_label(bus)).join(" ")])
  }

  rows
}

pub fn verdict_text(study: Study) -> Text { verdict_on(study, study.problems) }

// A case has problems of its own, as well as its study's.
pub fn verdict_on(study: Study, problems: [Problem]) -> Text {
  var output = ""
  for phrase in study.trial.phrases() { output.add("Set {printf.replace_control_chars(phrase)}\n") }
  if problems.is_empty() { return output + "Verdict: clean\n" }

  output.add("Verdict: not clean, with {problems.size.with_noun("problem", "problems")}\n")
  members = study.buses.members()
  for problem in problems {
    // A value may hold a line break, which mustn't be able to forge a line of the report.
    output.add("- {printf.replace_control_chars(explain(study, members, problem))}\n")
  }

  output
}

fn explain(study: Study, members: [List<Size>], problem: Problem) -> Text {
  match problem {
    :input(fault) => "{fault.id} {fault.message} ({fault.place})"
    :no_points => "the files define no ConnectivityNode"
    :no_position(switch) => "switch {switch} has no known position, so it isn't taken as closed"
    :mixed_voltages(bus) =>
      "{bus_label(bus)} mixes voltage levels: {example_of_each_voltage(study, members[bus])}"
    :unknown_voltage(bus) =>
      "{bus_label(bus)} may mix voltage levels: {example_of_each_voltage(study, members[bus])}"
    :voltage_change(from, to) => {
      (first, second) = (levels_text(study, members[from]), levels_text(study, members[to]))
      "lines connect {bus_label(from)} at {first} kV to {bus_label(to)} at {second} kV"
        + ", with no transformer"
    }
    :no_voltage(id, bus) => "{id} is on {bus_label(bus)}, which has no voltage"
    :no_impedance(id, bus) => "{id} has a row from {bus_label(bus)} whose r and x both print as 0"
    :no_ratio(id, bus) => "{id} has a row from {bus_label(bus)} whose ratio prints as 0"
  }
}

fn example_of_each_voltage(study: Study, members: [Size]) -> Text {
  var examples = Map<Text, Text>()
  for member in members {
    voltages = study.voltages.at_point[member]
    if voltages.is_empty() {
      _ = examples.get_or_insert(unknown_kilovolts, study.grid.points[member].id)
    }

    for given in voltages {
      _ = examples.get_or_insert(kilovolts_text(given.voltage), given.id)
    }
  }

  examples.map((voltage, id) => "{id} is at {voltage} kV").join(", ")
}
