// Tests of --boot.
import shlex
import system
import server/scenarios { CommandResult, run_command }
import ../model
import ./tool { check_report, with_tool }

test "a lock that was held at the freeze doesn't protect a later circle" with scenarios {
  check_report(
    "--boot 'is booting'",
    log: """
      a take G
      kernel is booting
      a take x
      a take y
      a release y
      a release x
      a take y
      a take x

      """,
    report: """
      1 dangerous circle, 0 protected
      7 events, 1 task, 3 locks, 2 arrows, 2 boots
      Skipped 1 line with no lock event, starting at line 2.

      Locks, outermost first
        1: x
        2: y
        no arrows: G

      Circle 1, dangerous: x → y → x
        No one exclusive lock is known to cover every occurrence of these arrows.
        x → y, seen 1 time, first in task a
          3: a take x
          4: a take y
        y → x, seen 1 time, first in task a
          7: a take y
          8: a take x

      Arrows
        x → y: line 4, held since line 3, seen 1 time
        y → x: line 8, held since line 7, seen 1 time

      """,
  )
}

test "only the stretches that have an event count as boots" with scenarios {
  check_report(
    "--boot '# boot'",
    log: """
      # boot
      a take x
      a take y
      # boot
      # boot
      a release y
      a take x
      a take y
      # boot

      """,
    report: """
      0 dangerous circles, 0 protected
      5 events, 1 task, 2 locks, 1 arrow, 2 boots
      Ignored 1 release of a lock that wasn't held, starting at line 6.

      Locks, outermost first
        1: x
        2: y

      Arrows
        x → y: line 3, held since line 2, seen 2 times

      """,
  )
}

test "a circle can span boots, and a banner can land on an event that was cut short"
    with scenarios {
  check_report(
    "--boot 'kernel is booting'",
    log: """
      a take G
      a take x
      a take y
      a take zkernel is booting
      b take G
      b take y
      b take x

      """,
    report: """
      0 dangerous circles, 1 protected
      6 events, 2 tasks, 3 locks, 4 arrows, 2 boots
      Skipped 1 line with no lock event, starting at line 4.

      Locks, outermost first
        1: G
        2: x
        3: y

      Circle 1, protected: x → y → x
        G was held exclusively in every occurrence of every arrow.
        x → y, seen 1 time, first in task a
          1: a take G
          2: a take x
          3: a take y
        y → x, seen 1 time, first in task b
          5: b take G
          6: b take y
          7: b take x

      Arrows
        G → x: line 2, held since line 1, seen 2 times
        G → y: line 3, held since line 1, seen 2 times
        x → y: line 3, held since line 2, seen 1 time
        y → x: line 7, held since line 6, seen 1 time

      """,
  )
}

test "a lock that's doubted in one boot protects nothing in the next" with scenarios {
  check_report(
    "--boot '# boot'",
    log: """
      a take G
      b release G
      # boot
      a take G
      a take x
      a take y
      a release y
      a release x
      a take y
      a take x

      """,
    report: """
      1 dangerous circle, 0 protected
      9 events, 2 tasks, 3 locks, 4 arrows, 2 boots
      Ignored 1 release of a lock that wasn't held, starting at line 2.
      G isn't trusted to protect a circle: a task that didn't hold it released it on line 2.

      Locks, outermost first
        1: G
        2: x
        3: y

      Circle 1, dangerous: x → y → x
        No one exclusive lock is known to cover every occurrence of these arrows.
        G seems to, but a task that didn't hold it released it on line 2.
        x → y, seen 1 time, first in task a
          4: a take G
          5: a take x
          6: a take y
        y → x, seen 1 time, first in task a
          4: a take G
          9: a take y
          10: a take x

      Arrows
        G → x: line 5, held since line 4, seen 2 times
        G → y: line 6, held since line 4, seen 2 times
        x → y: line 6, held since line 5, seen 1 time
        y → x: line 10, held since line 9, seen 1 time

      """,
  )
}

test "a --boot text that no line has gets a warning" with scenarios {
  check_report(
    "--boot Booting",
    log: """
      booting
      a take x
      a take y

      """,
    report: """
      0 dangerous circles, 0 protected
      2 events, 1 task, 2 locks, 1 arrow, 1 boot
      No line has the --boot text, so the log is read as one boot.
      Skipped 1 line with no lock event, starting at line 1.

      Locks, outermost first
        1: x
        2: y

      Arrows
        x → y: line 3, held since line 2, seen 1 time

      """,
  )
}

test "the warning about a missing --boot text comes before the others" with scenarios {
  with_tool(() => {
    expect run_command("log --text --boot up --max-length 1").stdout.lines()[2..4] == [
      "No line has the --boot text, so the log is read as one boot.",
      "There are circles of more than 1 lock. Raise --max-length to see them.",
    ]
  })
}

test "a second --boot doesn't replace the first" with scenarios {
  check_report(
    "--boot cold --boot warm --boot panic",
    log: """
      warm
      t take g
      t take a
      t take b
      t release b
      t release a
      cold
      t take b
      t take a

      """,
    report: """
      1 dangerous circle, 0 protected
      7 events, 1 task, 3 locks, 4 arrows, 2 boots
      Skipped 2 lines with no lock event, starting at line 1.

      Locks, outermost first
        1: g
        2: a
        3: b

      Circle 1, dangerous: a → b → a
        No one exclusive lock is known to cover every occurrence of these arrows.
        a → b, seen 1 time, first in task t
          3: t take a
          4: t take b
        b → a, seen 1 time, first in task t
          8: t take b
          9: t take a

      Arrows
        g → a: line 3, held since line 2, seen 1 time
        g → b: line 4, held since line 2, seen 1 time
        a → b: line 4, held since line 3, seen 1 time
        b → a: line 9, held since line 8, seen 1 time

      """,
  )
}

test "a line that has several --boot texts marks one boot" with scenarios {
  check_report(
    "--boot cold --boot warm",
    log: """
      t take a
      cold
      t take b
      warm
      t take c
      warm after cold
      t take a
      t take b

      """,
    report: """
      0 dangerous circles, 0 protected
      5 events, 1 task, 3 locks, 1 arrow, 4 boots
      Skipped 3 lines with no lock event, starting at line 2.

      Locks, outermost first
        1: a
        2: b
        no arrows: c

      Arrows
        a → b: line 8, held since line 7, seen 1 time

      """,
  )
}

// Some of these texts contain others, or are in a comment or an event.
type Banner = cold | warm | warm_reset | panic

const banners: List<Text> = ["cold", "# warm", "t0 take warm_reset", "panic: cold", "hello"]

test "any --boot texts, in any order, mark the lines that have one of them" (
  texts: List<Banner>,
  seed: u64,
  places: List<(u8, u8)>,
) with scenarios {
  with_tool(() => {
    var lines = model.working_log(seed).map(step => step.line())
    for (at, pick) in places { lines.insert(at % lines.size, banners[pick % banners.size]) }
    marked = lines.map(line => if texts.any(text => line.contains(text.name)) {
      "{line} !"
    } else {
      copy line
    })

    expected = run_command("--text --boot !", input: marked.join("\n"))
    for order in [copy texts, texts.reversed()] {
      options = order.map(text => "--boot {text.name}").join(" ")
      expect run_command("--text --boot never {options}", input: lines.join("\n")) == expected
    }
  })
}

test "an empty --boot text is a bad option" with scenarios {
  with_tool(() => {
    options = each("--text --boot ''", "--boot=", "--boot= --boot up", "--boot up --boot=")
    expect run_command(options, input: "a take x\n")
      == CommandResult { exit_code: 2, stderr: "lockpic: --boot can't be empty (see --help)\n" }
  })
}

test "the --boot text may be any bytes of a line" (odd: List<u8>) with scenarios {
  with_tool(() => {
    kept = odd.filter(byte => byte != '\n' and byte != 0)
    text = concat([[each(u8('-'), 0xff)], kept, each("", "\r")])
    input = concat(["t take a\r\n", each("", "t take b"), text, "\nt take a\r\n"])
    options = shlex.join(["--text", "--boot", system.decode_file_name(text)])
    expect run_command(options, input: input).stdout.lines()[1]
      == "2 events, 1 task, 1 lock, 0 arrows, 2 boots"
  })
}

test "the --boot text is looked for among a line's stray bytes" with scenarios {
  with_tool(() => {
    input = "t take a\n\u{1b}[2Jbo\u{0}ot\nt take b\n"
    expect run_command("--text --boot '\u{1b}[2J'", input: input).stdout.contains(", 2 boots\n")
    expect run_command("--text --boot boot", input: input).stdout.contains(", 1 boot\nNo line has")
  })
}

test "a --boot text may match inside an escape code" with scenarios {
  check_report("--boot '[2J'", log: "t take a\n\u{1b}[2J\nt take b\n", report: """
    0 dangerous circles, 0 protected
    2 events, 1 task, 2 locks, 0 arrows, 2 boots

    Locks, outermost first
      no arrows: a b

    Arrows

    """)
}
