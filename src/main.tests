// These tests run the real main on a simulated machine. Each larger subject has a file in command/.
import server/scenarios { CommandResult, run_command }
import ./command/tool { crossed, with_tool }

test "the log is read from a file or from standard input" with scenarios {
  with_tool(() => {
    expect run_command("log --text").stdout
      .starts_with("1 dangerous circle, 0 protected\n6 events,")
    expect run_command("", input: crossed) == run_command("log")
    expect run_command("-", input: crossed) == run_command("log")
  })
}

test "a log that's missing or has no events is refused" with scenarios {
  with_tool(() => {
    expect run_command("x")
      == CommandResult { exit_code: 2, stderr: "lockpic: \"x\": no such file or folder\n" }
    expect run_command("", input: each("", "booting\n")) == CommandResult {
      exit_code: 2,
      stderr: "lockpic: the log has no lines like `TASK take LOCK`\n",
    }
  })
}

test "--max-length, --enlarge and --recursive reach the search" with scenarios {
  with_tool(() => {
    expect run_command("log --max-length 1").stdout
      .contains("There are circles of more than 1 lock.")
    expect run_command("log --enlarge 0").stdout.contains("Counted but not shown: 1 circle.")
    expect run_command("--recursive a", input: "t take a\nt take a").stdout.contains("0 dangerous")
    expect run_command(each("log --max-length 0", "log --enlarge -1")).exit_code == 2
  })
}

test "of several empty options, --class is refused first, and then --hide" with scenarios {
  with_tool(() => {
    expect run_command("log --boot= --hide= --class=").stderr
      == "lockpic: --class: can't be empty (see --help)\n"
    expect run_command("log --boot= --hide=").stderr
      == "lockpic: --hide: can't be empty (see --help)\n"
  })
}
