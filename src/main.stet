// stitch FILE...
import cli
import io
import system
import ./rdf { Description, Rdf }

// Counts the objects in CIM network models.
data Options { files: Files }

type Files = List<cli.File> where it.size > 0

Options is cli.Cli { files as "FILE" }

// Input that no table can be made from.
type Refusal { message: Text }

fn read_file(file: cli.File) -> List<Description> {
  document = io.read(file.path()) catch e { fail Refusal { message: e.unquoted() } }
  Rdf.parse(document) catch e {
    fail Refusal { message: "{file.text()}:{e.line}: {e.message}" }
  }
}

fn main() -> u8 {
  options = cli.read<Options>("stitch") catch e { return cli.report(e) }
  for file in options.files {
    descriptions = read_file(file) catch e {
      return io.report(2, "stitch: {system.unquoted_line(e.message)}")
    }

    Console.print("{file.text()}: {descriptions.size}")
  }

  0
}
