// stitch FILE...
import cli
import io
import system
import ./catalog { Catalog, Refusal }
import ./rdf { Description, Rdf }
import ./resolve

// Counts the points in CIM network models.
data Options { files: Files }

type Files = List<cli.File> where it.size > 0

Options is cli.Cli { files as "FILE" }

fn read_file(file: cli.File) -> List<Description> {
  document = io.read(file.path()) catch e { fail Refusal { message: e.unquoted() } }
  Rdf.parse(document) catch e {
    fail Refusal { message: "{file.text()}:{e.line}: {e.message}" }
  }
}

fn read_files(files: [cli.File]) -> Catalog {
  var objects = Catalog.new()
  for file in files { objects.add(file.text(), read_file(file)) }
  objects
}

fn main() -> u8 {
  options = cli.read<Options>("stitch") catch e { return cli.report(e) }
  objects = read_files(options.files) catch e {
    return io.report(2, "stitch: {system.unquoted_line(e.message)}")
  }

  Console.print("{resolve.resolve(objects).grid.points.size}")
  0
}
