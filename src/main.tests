// Runs the real main on a simulated machine. The tests that do so are in command/, by subject.
import server/scenarios { CommandResult }
import ./command/lists { level }

// The machine starts with one file, level.csv.
pub fn with_tool(scene: fn()) {
  scenarios.run(main, autostart: false, files: [("level.csv", level)], scene)
}

pub fn refusal(exit_code: u8, message: Str) -> CommandResult {
  CommandResult { exit_code, stderr: "loadchart: {message}\n" }
}
