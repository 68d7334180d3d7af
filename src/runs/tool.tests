// Helpers for the tests that run the real main on a simulated machine. Each other file in this
// folder has those tests for one subject.
import server/scenarios { CommandResult, run_command, write_file }
import ../main
import ../samples

// Each file is a name and its text.
pub fn with_tool(files: [(Str, Str)], scene: fn()) {
  scenarios.run(main.main, autostart: false, files: files.map(x => (x.0, x.1.bytes)), scene)
}

// Runs a command that has to succeed, and returns what it printed.
pub fn roundup(arguments: Str, input: Str = "") -> Text {
  outcome = run_command(arguments, input: input)
  expect outcome.exit_code == 0 and outcome.stderr == ""
  outcome.stdout
}

// The same, for a competition file that has this text, and with the input as results by id.
pub fn roundup_for(competition: Str, options: Str, results: Str = "") -> Text {
  write_file("competition", competition)
  roundup("competition -r - {options}", results)
}

pub fn refused(message: Str) -> CommandResult {
  CommandResult { exit_code: 1, stderr: "scores: {message}\n" }
}

// Most options in a test of the sample cup come after these.
pub const cup = "cup --today 2027-01-31"

const cup_list = "date,home,away,score\n2027-01-01,Ashford,Brill,4-4\n2027-01-02,Brill,Cowes,5-5"

pub fn cup_files() -> List<(Str, Str)> {
  [("cup", samples.cup_file), ("results", samples.all_results), ("list", cup_list)]
}
