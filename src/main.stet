// stitch [--csv TABLE] FILE...
//
// Exits with 0 if the verdict is clean, 1 if it isn't, 2 if the input is refused, and 3 if the
// output was lost.
import cli
import io
import system
import ./catalog { Catalog, Refusal }
import ./rdf { Description, Rdf }
import ./report
import ./resolve { Model }
import ./study { Study }

// Joins CIM network models at their boundaries, and reduces them to buses and lines.
data Options {
  files: Files,        // equipment, switch positions and boundary joins, in any order
  csv: report.Table?,  // print just this table, as CSV, with the verdict on standard error
}

type Files = List<cli.File> where it.size > 0

Options is cli.Cli { files as "FILE", csv as "--csv TABLE" }

fn read_file(file: cli.File) -> List<Description> {
  document = io.read(file.path()) catch e { fail Refusal { message: e.unquoted() } }
  Rdf.parse(document) catch e {
    fail Refusal { message: "{file.text()}:{e.line}: {e.message}" }
  }
}

fn read_model(files: [cli.File]) -> Model {
  var objects = Catalog.new()
  for file in files { objects.add(file.text(), read_file(file)) }
  resolve.resolve(objects)
}

fn main() -> u8 {
  options = cli.read<Options>("stitch") catch e { return cli.report(e) }
  model = read_model(options.files) catch e {
    return io.report(2, "stitch: {system.unquoted_line(e.message)}")
  }

  findings = Study.of(model)
  output = match options.csv {
    some(wanted) => report.csv_text(findings, wanted)
    none => report.text(findings)
  }

  io.write_stdout(output) catch e { return io.report(3, "stitch: the output is incomplete: {e}") }

  if options.csv is not none { io.print_error(report.verdict_text(findings).trim_end()) }
  if findings.is_clean() { 0 } else { 1 }
}
