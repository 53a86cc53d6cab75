// The tests in this folder, and in main.tests, run the real main on a simulated machine.
import server/scenarios { CommandResult, run_command }
import ../main

// A log with one dangerous circle.
pub const crossed = """
  one take a
  one take b
  one release a
  one release b
  two take b
  two take a
  """

// Runs `scene` on a machine that has `crossed` in the file "log".
pub fn with_tool(scene: fn()) {
  scenarios.run(main.main, autostart: false, files: [("log", crossed)], scene)
}

// Pipes in the log, and expects a success that prints just this report.
pub fn check_report(options: Str = "", log: Str, report: Str) {
  with_tool(() => {
    expect run_command("--text {options}", input: log) == CommandResult { stdout: report }
  })
}
