// Runs the real main on a simulated machine, for the tests in main.tests and the files beside it.
import server/scenarios { CommandResult, run_command }
import ./main

pub const header = "build,floor,payload,hours,faults\n"
pub const robot_header = "build,floor,payload,hours,faults,robot\n"

pub fn with_tool(scene: fn()) { scenarios.run(main.main, autostart: false, scene) }

// Returns what the command prints, and expects it to succeed with nothing to complain of.
pub fn report_for(input: Str, options: Str = "") -> Text {
  outcome = run_command(options, input: input)
  expect outcome.exit_code == 0 and outcome.stderr == ""
  outcome.stdout
}

pub fn refused(exit_code: u8, message: Str) -> CommandResult {
  CommandResult { exit_code, stderr: "whichbuild: {message}\n" }
}

// Returns rows for builds 1.1, 1.2 and so on, each driven for 100 hours under one condition.
pub fn rows_with(fault_counts: [Int], payload: Str = "full") -> Text {
  var rows = ""
  for at, count in fault_counts { rows.add("1.{at + 1},epoxy,{payload},100,{count}\n") }
  rows
}
