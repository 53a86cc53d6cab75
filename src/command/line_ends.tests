// Tests of how lines end, and of logs that stop in the middle of one.
import server/scenarios { CommandResult, run_command }
import ./tool { check_report, crossed, with_tool }

test "a log whose lines end with CR alone isn't given the all-clear" with scenarios {
  with_tool(() => {
    expect run_command("--text", input: crossed.replace("\n", "\r")) == CommandResult {
      exit_code: 2,
      stderr: "lockpic: the log has no lines like `TASK take LOCK`\n",
    }
  })
}

test "a log that stops in the middle of a lock's name gets a warning" with scenarios {
  with_tool(() => {
    input = "one take inode\none take dir\ntwo take dir\ntwo take ino"
    expect run_command(each("", "--text"), input: input).stdout
      .contains("Line 4 has no line end, so it may have been cut short.")
  })
}

table LineEnd | bytes: Str {
  lf          | "\n"
  cr_lf       | "\r\n"
  lf_cr       | "\n\r"
  cr_cr_lf    | "\r\r\n"
  cr          | "\r"
}

const framed: List<Text> = [
  "# a note", "t take dir", "t take dir2 fs.c", "u take dir2", "u take dir",
]

test "however its lines end, a log's circle is found, or lines are said to be skipped" (
  ends: [LineEnd; 5],
) with scenarios {
  with_tool(() => {
    input = List.filled_by(5, at => "{framed[at]}{ends[at].bytes}").join("")
    result = run_command("--text", input: input)
    if ends[..4].has(:cr) {
      expect result.exit_code == 2 or result.stdout.contains("\nSkipped ")
    } else {
      expect result.stdout.starts_with("1 dangerous circle, 0 protected\n4 events,")
      expect not result.stdout.contains("\nSkipped ")
    }
  })
}

test "a log is said to be cut short just if it stops in the middle of a line" with scenarios {
  with_tool(() => {
    end = each("\n", "\r\n", "\n\r")
    whole = framed.map(line => "{line}{end}").join("")
    for size in "# a note\r\nt take d".size..=whole.size {
      lines = whole[..size].split('\n').list()
      is_cut = not lines[lines.size - 1].is_blank()
      expect run_command("--text", input: whole[..size]).stdout
          .contains("Line {lines.size} has no line end")
        == is_cut
    }
  })
}

test "a log with CR LF and prefixes is read up to its unfinished last line" with scenarios {
  check_report(
    log: """
      [1.0] t take a fs.c:1\r
      [1.1] t try-take-shared b\r
      [1.2] t take c\r
      [1.3] t release-shared b\r
      [1.4] t take ino
      """,
    report: """
      0 dangerous circles, 0 protected
      5 events, 1 task, 4 locks, 4 arrows
      Line 5 has no line end, so it may have been cut short.

      Locks, outermost first
        1: a b
        2: c
        3: ino

      Arrows
        a → c: line 3, held since line 1, seen 1 time
        b → c: line 3, held since line 2, seen 1 time
        a → ino: line 5, held since line 1, seen 1 time
        c → ino: line 5, held since line 3, seen 1 time

      """,
  )
}
