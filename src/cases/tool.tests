// Helpers for the tests that run the real main on a simulated machine.
import server/scenarios { CommandResult, run_command }
import ../main

const first_days: [u8] = embed "../../seasons/first-days.txt"

// The machine has one file, `season`, which is seasons/first-days.txt.
pub fn with_tool(scene: fn()) {
  scenarios.run(main.main, autostart: false, () => {
    scenarios.write_file("season", first_days)
    scene()
  })
}

// Expects the command to succeed, and to print just these lines.
pub fn expect_output(command: Str, input: Str, lines: Str) {
  with_tool(() => {
    expect run_command(command, input: input) == CommandResult { stdout: "{lines}\n" }
  })
}

// Expects these lines to be all that the report says of its first message.
pub fn expect_first_story(command: Str, input: Str, lines: Str) {
  with_tool(() => {
    expect run_command(command, input: input).stdout.cut_text("\n\n").0 == lines
  })
}

// What the tool gives when it refuses its input: no output, and one line that says why.
pub fn refusal(exit_code: u8, problem: Str) -> CommandResult {
  CommandResult { exit_code, stderr: "meets: {problem}\n" }
}

pub fn expect_bad_season(input: Str, problem: Str) {
  with_tool(() => {
    expect run_command("play -", input: input) == refusal(1, problem)
  })
}

pub fn expect_bad_command(command: Str, problem: Str) {
  with_tool(() => { expect run_command(command) == refusal(2, problem) })
}
