// Runs the real main on a simulated machine, for the tests of the whole command.
import server/scenarios { CommandResult, run_command }
import ./main

pub fn with_tool(scene: fn()) { scenarios.run(main.main, autostart: false, scene) }

// The day has to give this result both as a file and on standard input.
pub fn expect_run(day: Str, expected: CommandResult) {
  with_tool(() => {
    scenarios.write_file("day.txt", day)
    expect run_command("day.txt") == expected
    expect run_command("-", input: day) == expected
  })
}

pub fn refusal(message: Str) -> CommandResult {
  CommandResult { exit_code: 1, stderr: "spacing: {message}\n" }
}

pub fn report_with_warnings(page: Str, warnings: [Text]) -> CommandResult {
  CommandResult { stdout: page, stderr: warnings.map(warning => "spacing: {warning}\n").join("") }
}

pub fn report_that_misses(page: Str, missed: Str) -> CommandResult {
  stderr = "spacing: no template was found to keep every limit. This one misses {missed}\n"
  CommandResult { exit_code: 4, stdout: page, stderr }
}
