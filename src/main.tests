// These tests run the real main on a simulated machine.
import server/scenarios { CommandResult, run_command }

const crossed = """
  one take a
  one take b
  one release a
  one release b
  two take b
  two take a
  """

fn with_tool(scene: fn()) {
  scenarios.run(main, autostart: false, files: [("log", crossed)], scene)
}

test "reads a file or standard input" with scenarios {
  with_tool(() => {
    expect run_command("log") == CommandResult { stdout: "6 events\n" }
    expect run_command("", input: crossed) == run_command("log")
    expect run_command("-", input: crossed) == run_command("log")
  })
}

test "a log that's missing or has no events is refused" with scenarios {
  with_tool(() => {
    expect run_command("x")
      == CommandResult { exit_code: 2, stderr: "lockpic: \"x\": no such file or folder\n" }
    expect run_command("", input: each("", "booting\n")) == CommandResult {
      exit_code: 2,
      stderr: "lockpic: the log has no lines like `TASK take LOCK`\n",
    }
  })
}
