// Runs the real main on a simulated machine. The tests that do so are in command/, by subject.
import server/scenarios { CommandResult, read_file, run_command }
import ./command/lists { level }

// The machine starts with one file, level.csv.
pub fn with_tool(scene: fn()) {
  scenarios.run(main, autostart: false, files: [("level.csv", level)], scene)
}

pub fn refusal(exit_code: u8, message: Str) -> CommandResult {
  CommandResult { exit_code, stderr: "loadchart: {message}\n" }
}

// Charts the list from standard input into c.svg, which has to succeed, and returns the summary.
pub fn summary_of(list: Str, options: Str) -> Text {
  run = run_command("- {options} -o c.svg", input: list)
  expect run.exit_code == 0 and run.stderr == ""
  run.stdout
}

pub fn saved_chart() -> Text { read_file("c.svg") else panic("it was saved") }

// A whole worked example, on a machine of its own. `saved` is what new.csv then holds.
pub fn expect_summary(list: Str, options: Str, summary: Str, saved: Text? = none) {
  with_tool(() => {
    expect summary_of(list, options) == summary
    expect read_file("new.csv") == saved
  })
}
