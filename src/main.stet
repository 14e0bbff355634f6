// stitch [--csv TABLE | --case] [--open ID]... [--close ID]... FILE...
//
// Exits with 0 if the verdict is clean, 1 if it isn't, 2 if the input is refused, and 3 if the
// output was lost.
import cli
import io
import system
import ./catalog { Catalog, Refusal }
import ./cim { Scope }
import ./elements { Inventory }
import ./matpower
import ./power_flow { Case }
import ./rdf { Description, Rdf }
import ./report
import ./resolve { Model }
import ./study { Study }
import ./switching { Trial }

// Joins CIM network models at their boundaries, and reduces them to buses and lines.
data Options {
  files: Files,              // equipment, switch positions and boundary joins, in any order
  csv: report.Table?,        // print just this table, as CSV, with the verdict on standard error
  case: Bool,                // print a MATPOWER case if the verdict, on standard error, is clean
  open: List<cli.AnyText>,   // take this switch as open, in place of the files' position
  close: List<cli.AnyText>,  // take this switch as closed, in place of the files' position
} where not (case and csv is not none), "--case and --csv can't be used together"

type Files = List<cli.File> where it.size > 0

Options is cli.Cli {
  files as "FILE", csv as "--csv TABLE", open as "--open ID", close as "--close ID"
}

fn read_file(file: cli.File) -> List<Description> {
  document = io.read(file.path()) catch e { fail Refusal { message: e.unquoted() } }
  Rdf.parse(document) catch e {
    fail Refusal { message: "{file.text()}:{e.line}: {e.message}" }
  }
}

fn read_files(files: [cli.File], scope: Scope) -> Catalog {
  var objects = Catalog.new(scope)
  for file in files { objects.add(file.text(), read_file(file)) }
  objects
}

// The verdict is for standard error, if the output doesn't have it.
data Answer { output: Text, verdict: Text?, is_clean: Bool }

fn resolve_with_trial(objects: Catalog, options: Options) -> Model {
  trial = Trial.of(objects, options.open.map(id => id.text()), options.close.map(id => id.text()))
  resolve.resolve(objects, trial)
}

// The catalog takes more memory than anything else. These two functions are separate from their
// callers so that it's freed as they return, before the study is made.
fn read_for_tables(options: Options) -> Model {
  resolve_with_trial(read_files(options.files, :tables), options)
}

fn read_for_case(options: Options) -> (Model, Inventory) {
  objects = read_files(options.files, :power_flow)
  model = resolve_with_trial(objects, options)
  inventory = Inventory.of(objects, model.grid)
  (model, inventory)
}

fn make_tables(options: Options) -> Answer {
  findings = Study.of(read_for_tables(options))
  is_clean = findings.is_clean()
  wanted = options.csv else return Answer { output: report.text(findings), verdict: none, is_clean }
  Answer {
    output: report.csv_text(findings, wanted),
    verdict: report.verdict_text(findings),
    is_clean,
  }
}

fn make_case(options: Options) -> Answer {
  (model, inventory) = read_for_case(options)
  findings = Study.of(model)
  case = Case.of(findings, inventory)
  output: Text = if case.is_clean() { matpower.text(case) } else { "" }
  Answer { output, verdict: report.verdict_on(findings, case.problems), is_clean: case.is_clean() }
}

fn main() -> u8 {
  options = cli.read<Options>("stitch") catch e { return cli.report(e) }
  answer = (if options.case { make_case(options) } else { make_tables(options) }) catch e {
    return io.report(2, "stitch: {system.unquoted_line(e.message)}")
  }

  io.write_stdout(answer.output) catch e {
    return io.report(3, "stitch: the output is incomplete: {e}")
  }

  if answer.verdict is some(verdict) { io.print_error(verdict.trim_end()) }
  if answer.is_clean { 0 } else { 1 }
}
