// These tests run the real main, and the real Go code, on a simulated machine.
import server/scenarios { CommandResult, run_command }

test "a file that can't be read is refused, with exit code 2" with scenarios {
  scenarios.run(main, autostart: false, files: [("page.xml", "\n<html/>")], () => {
    expect run_command("gone.xml")
      == CommandResult { exit_code: 2, stderr: "stitch: gone.xml: no such file or folder\n" }
    expect run_command("page.xml")
      == CommandResult { exit_code: 2, stderr: "stitch: page.xml:2: expected an rdf:RDF element\n" }
    expect run_command("").exit_code == 2
  })
}
