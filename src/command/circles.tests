// Tests of what a report says about its circles.
import server/scenarios { CommandResult, run_command, write_file }
import ./tool { check_report, with_tool }

test "an outer lock that was once only shared doesn't protect, and that occurrence is quoted"
    with scenarios {
  with_tool(() => {
    write_file(
      "kernel.log",
      """
        t take g
        t take a
        t take b
        t release b
        t release a
        t take b
        t take a
        t release a
        t release b
        t release g
        u take-shared g
        u take b
        u take a

        """,
    )
    expect run_command("kernel.log --text") == CommandResult {
      stdout: """
        1 dangerous circle, 0 protected
        13 events, 2 tasks, 3 locks, 4 arrows

        Locks, outermost first
          1: g
          2: b
          3: a

        Circle 1, dangerous: a → b → a
          No one exclusive lock is known to cover every occurrence of these arrows.
          g covers some, but wasn't held exclusively at line 13.
          a → b, seen 1 time, first in task t
            1: t take g
            2: t take a
            3: t take b
          b → a, seen 2 times, first in task t
            1: t take g
            6: t take b
            7: t take a
          b → a, without g, in task u
            11: u take-shared g
            12: u take b
            13: u take a

        Arrows
          g → a: line 2, held since line 1, seen 3 times
          g → b: line 3, held since line 1, seen 3 times
          a → b: line 3, held since line 2, seen 1 time
          b → a: line 7, held since line 6, seen 2 times

        """,
    }
  })
}

test "an outer lock that a try-lock got past is doubted, and doesn't protect" with scenarios {
  check_report(
    log: """
      t take g
      t take a
      t take b
      t release b
      t release a
      u try-take g
      u take b
      u take a

      """,
    report: """
      1 dangerous circle, 0 protected
      8 events, 2 tasks, 3 locks, 4 arrows
      g isn't trusted to protect a circle: two tasks held it at once, by lines 1 and 6.

      Locks, outermost first
        1: g
        2: a
        3: b

      Circle 1, dangerous: a → b → a
        No one exclusive lock is known to cover every occurrence of these arrows.
        g seems to, but two tasks held it at once, by lines 1 and 6.
        a → b, seen 1 time, first in task t
          1: t take g
          2: t take a
          3: t take b
        b → a, seen 1 time, first in task u
          6: u try-take g
          7: u take b
          8: u take a

      Arrows
        g → a: line 2, held since line 1, seen 2 times
        g → b: line 3, held since line 1, seen 2 times
        a → b: line 3, held since line 2, seen 1 time
        b → a: line 8, held since line 7, seen 1 time

      """,
  )
}

test "a circle that has a shortcut comes after the shorter one, and says so" with scenarios {
  check_report(
    log: """
      t take a
      t take b
      t take c
      t release c
      t release b
      t release a
      u take c
      u take a

      """,
    report: """
      2 dangerous circles, 0 protected
      8 events, 2 tasks, 3 locks, 4 arrows

      Locks, outermost first
        1: a
        2: b
        3: c

      Circle 1, dangerous: a → c → a
        No one exclusive lock is known to cover every occurrence of these arrows.
        a → c, seen 1 time, first in task t
          1: t take a
          3: t take c
        c → a, seen 1 time, first in task u
          7: u take c
          8: u take a

      Circle 2, dangerous: a → b → c → a
        No one exclusive lock is known to cover every occurrence of these arrows.
        A shorter circle runs through some of the same locks.
        a → b, seen 1 time, first in task t
          1: t take a
          2: t take b
        b → c, seen 1 time, first in task t
          2: t take b
          3: t take c
        c → a, seen 1 time, first in task u
          7: u take c
          8: u take a

      Arrows
        a → b: line 2, held since line 1, seen 1 time
        a → c: line 3, held since line 1, seen 1 time
        b → c: line 3, held since line 2, seen 1 time
        c → a: line 8, held since line 7, seen 1 time

      """,
  )
}

test "a circle that's longer than --max-length gets a warning" with scenarios {
  check_report(
    "--max-length 2",
    log: """
      t take a
      t take b
      t release a
      t take c
      t release b
      t take a

      """,
    report: """
      0 dangerous circles of up to 2 locks, 0 protected
      6 events, 1 task, 3 locks, 3 arrows
      There are circles of more than 2 locks. Raise --max-length to see them.

      Locks, outermost first
        1: a
        2: b
        3: c

      Arrows
        a → b: line 2, held since line 1, seen 1 time
        b → c: line 4, held since line 2, seen 1 time
        c → a: line 6, held since line 4, seen 1 time

      """,
  )
}

test "a search that may have missed a circle says so, and circles that aren't shown are counted"
    with scenarios {
  check_report(
    "--max-length 2 --enlarge 0",
    log: """
      t take a
      t take b
      t release a
      t take c
      t release b
      t take b
      t release c
      t take a

      """,
    report: """
      2 dangerous circles of up to 2 locks, 0 protected
      8 events, 1 task, 3 locks, 4 arrows
      There may be circles of more than 2 locks. Raise --max-length to look for them.
      Counted but not shown: 2 circles. Raise --enlarge to see more.

      Locks, outermost first
        1: a
        2: b
        3: c

      Arrows
        a → b: line 2, held since line 1, seen 1 time
        b → c: line 4, held since line 2, seen 1 time
        c → b: line 6, held since line 4, seen 1 time
        b → a: line 8, held since line 6, seen 1 time

      """,
  )
}
