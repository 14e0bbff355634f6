// stitch [--csv TABLE | --case] FILE...
//
// Exits with 0 if the verdict is clean, 1 if it isn't, 2 if the input is refused, and 3 if the
// output was lost.
import cli
import io
import system
import ./catalog { Catalog, Refusal }
import ./cim { Scope }
import ./elements { Inventory }
import ./matpower
import ./power_flow { Case }
import ./rdf { Description, Rdf }
import ./report
import ./resolve { Model }
import ./study { Study }

// Joins CIM network models at their boundaries, and reduces them to buses and lines.
data Options {
  files: Files,        // equipment, switch positions and boundary joins, in any order
  csv: report.Table?,  // print just this table, as CSV, with the verdict on standard error
  case: Bool,          // print a MATPOWER case if the verdict, on standard error, is clean
} where not (case and csv is not none), "--case and --csv can't be used together"

type Files = List<cli.File> where it.size > 0

Options is cli.Cli { files as "FILE", csv as "--csv TABLE" }

fn read_file(file: cli.File) -> List<Description> {
  document = io.read(file.path()) catch e { fail Refusal { message: e.unquoted() } }
  Rdf.parse(document) catch e {
    fail Refusal { message: "{file.text()}:{e.line}: {e.message}" }
  }
}

fn read_files(files: [cli.File], scope: Scope) -> Catalog {
  var objects = Catalog.new(scope)
  for file in files { objects.add(file.text(), read_file(file)) }
  objects
}

// The verdict is for standard error, if the output doesn't have it.
data Answer { output: Text, verdict: Text?, is_clean: Bool }

fn read_model(files: [cli.File]) -> Model { resolve.resolve(read_files(files, :tables)) }

fn make_tables(files: [cli.File], csv: report.Table?) -> Answer {
  findings = Study.of(read_model(files))
  is_clean = findings.is_clean()
  wanted = csv else return Answer { output: report.text(findings), verdict: none, is_clean }
  Answer {
    output: report.csv_text(findings, wanted),
    verdict: report.verdict_text(findings),
    is_clean,
  }
}

fn read_model_with_values(files: [cli.File]) -> (Model, Inventory) {
  objects = read_files(files, :power_flow)
  model = resolve.resolve(objects)
  inventory = Inventory.of(objects, model.grid)
  (model, inventory)
}

fn make_case(files: [cli.File]) -> Answer {
  (model, inventory) = read_model_with_values(files)
  findings = Study.of(model)
  case = Case.of(findings, inventory)
  output: Text = if case.is_clean() { matpower.text(case) } else { "" }
  Answer { output, verdict: report.verdict_on(findings, case.problems), is_clean: case.is_clean() }
}

fn main() -> u8 {
  options = cli.read<Options>("stitch") catch e { return cli.report(e) }
  answer = (if options.case {
    make_case(options.files)
  } else {
    make_tables(options.files, options.csv)
  }) catch e {
    return io.report(2, "stitch: {system.unquoted_line(e.message)}")
  }

  io.write_stdout(answer.output) catch e {
    return io.report(3, "stitch: the output is incomplete: {e}")
  }

  if answer.verdict is some(verdict) { io.print_error(verdict.trim_end()) }
  if answer.is_clean { 0 } else { 1 }
}
