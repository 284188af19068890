// This runs the real main on a simulated machine. The tests that use it are in end_to_end/, which
// has a file for each subject.
import server/scenarios { CommandResult, run_command, write_file }
import ./end_to_end/company { File }

pub fn count_company(
  terms: Str,
  files: [File],
  arguments: Str = "terms.json in --on 2027-01-07",
) -> CommandResult {
  var ran = CommandResult {}
  scenarios.run(main, autostart: false, () => {
    write_file("terms.json", terms)
    for file in files { write_file("in/{file.path}", file.text) }
    ran = run_command(arguments)
  })

  ran
}
