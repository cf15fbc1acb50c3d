// Runs the real main on a simulated machine, for main.tests and the tests in this folder.
import server/scenarios { CommandResult, run_command }
import ../main

// Plays the scene on a machine whose only file is ride.json, which holds `source`.
pub fn with_ride(source: Str, scene: fn()) {
  scenarios.run(main.main, autostart: false, files: [("ride.json", source)], scene)
}

pub fn preview(source: Str, options: Str = "") -> CommandResult {
  var outcome: CommandResult? = none
  with_ride(source, () => { outcome = run_command("ride.json {options}") })
  outcome else panic("the scene was played")
}

// A run whose whole report is `opening`, and then the section on clearance.
pub fn printed(exit_code: u8, opening: Str, clearance: Str) -> CommandResult {
  CommandResult { exit_code, stdout: "{opening}\n\n{clearance}\n" }
}

pub fn expect_report(source: Str, options: Str, exit_code: u8, opening: Str, clearance: Str) {
  expect preview(source, options) == printed(exit_code, opening, clearance)
}

pub fn refusal(message: Str) -> CommandResult {
  CommandResult { exit_code: 2, stderr: "ride-preview: {message}\n" }
}

// For a refusal whose wording is a library's.
pub fn is_refusal_about(outcome: CommandResult, subject: Str) -> Bool {
  outcome.exit_code == 2 and outcome.stdout == "" and outcome.stderr.contains(subject)
}
