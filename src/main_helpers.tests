// What the tests of the whole command share. They run the real main on a simulated machine.
import server/scenarios { CommandResult }
import ./main

// Runs the scene on a machine that has the files `checks` and `a.csv`.
pub fn with_files(checks: Str, figures: Str, scene: fn()) {
  scenarios.run(main.main, autostart: false, files: [("checks", checks), ("a.csv", figures)], scene)
}

pub fn warned(warnings: [Str]) -> Text {
  warnings.map(warning => "crosscheck: warning: {warning}\n").join("")
}

pub fn refused(message: Str) -> CommandResult {
  CommandResult { exit_code: 2, stderr: "crosscheck: {message}\n" }
}

// The dollars are far over a limit of 2% of capital.
pub const positions = """
  item,period,currency,value
  position,2026-12-31,EUR,10
  capital,2026-12-31,EUR,1000
  position,2026-12-31,USD,900
  capital,2026-12-31,USD,1000
  """
