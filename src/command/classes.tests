// Tests of --class.
import shlex
import system
import server/scenarios { CommandResult, run_command }
import ../capture { without_strays }
import ../viewer
import ./tool { check_report, with_tool }

test "classes show a circle that no two locks make" with scenarios {
  check_report(
    "--class inode --class buf",
    log: """
      a take inode1
      a take buf1
      a release buf1
      a release inode1
      b take buf2
      b take inode2

      """,
    report: """
      1 dangerous circle, 0 protected
      6 events, 2 tasks, 4 locks, 2 arrows
      Classes: inode* (2 locks), buf* (2 locks)

      Locks, outermost first
        1: inode*
        2: buf*

      Circle 1, dangerous: inode* → buf* → inode*
        No one exclusive lock is known to cover every occurrence of these arrows.
        inode* → buf*, seen 1 time, first in task a
          1: a take inode1
          2: a take buf1
        buf* → inode*, seen 1 time, first in task b
          5: b take buf2
          6: b take inode2

      Arrows
        inode* → buf*: line 2, held since line 1, seen 1 time
        buf* → inode*: line 6, held since line 5, seen 1 time

      """,
  )
}

test "a take is one occurrence of a class's arrow, and cites the lock that was held longest"
    with scenarios {
  check_report(
    "--class inode",
    log: """
      a take inode2
      a take inode1
      a take buf1
      a release buf1
      a release inode2
      a take log

      """,
    report: """
      0 dangerous circles, 0 protected
      6 events, 1 task, 4 locks, 3 arrows
      Classes: inode* (2 locks)

      Locks, outermost first
        1: inode*
        2: buf1 log

      Arrows
        inode2 → inode1: line 2, held since line 1, seen 1 time
        inode* → buf1: line 3, held since line 1, seen 1 time
        inode* → log: line 6, held since line 2, seen 1 time

      """,
  )
}

test "a lock in a class can protect a circle inside it" with scenarios {
  check_report(
    "--class inode",
    log: """
      a take inode1
      a take inode2
      a take inode3
      a release inode3
      a release inode2
      a take inode3
      a take inode2

      """,
    report: """
      0 dangerous circles, 1 protected
      7 events, 1 task, 3 locks, 4 arrows
      Classes: inode* (3 locks)

      Locks, outermost first
        1: inode*

      Circle 1, protected: inode2 → inode3 → inode2
        inode1 was held exclusively in every occurrence of every arrow.
        inode2 → inode3, seen 1 time, first in task a
          1: a take inode1
          2: a take inode2
          3: a take inode3
        inode3 → inode2, seen 1 time, first in task a
          1: a take inode1
          6: a take inode3
          7: a take inode2

      Arrows
        inode1 → inode2: line 2, held since line 1, seen 2 times
        inode1 → inode3: line 3, held since line 1, seen 2 times
        inode2 → inode3: line 3, held since line 2, seen 1 time
        inode3 → inode2: line 7, held since line 6, seen 1 time

      """,
  )
}

test "a lock in a class protects no circle outside a class, even one with no class on it"
    with scenarios {
  check_report(
    "--class dir",
    log: """
      a take dir1
      a take x
      a take y
      a release y
      a release x
      a take y
      a take x

      """,
    report: """
      1 dangerous circle, 0 protected
      7 events, 1 task, 3 locks, 4 arrows
      Classes: dir* (1 lock)

      Locks, outermost first
        1: dir*
        2: x
        3: y

      Circle 1, dangerous: x → y → x
        No one exclusive lock is known to cover every occurrence of these arrows.
        dir1 seems to, but it's in the class dir*.
        x → y, seen 1 time, first in task a
          1: a take dir1
          2: a take x
          3: a take y
        y → x, seen 1 time, first in task a
          1: a take dir1
          6: a take y
          7: a take x

      Arrows
        dir* → x: line 2, held since line 1, seen 2 times
        dir* → y: line 3, held since line 1, seen 2 times
        x → y: line 3, held since line 2, seen 1 time
        y → x: line 7, held since line 6, seen 1 time

      """,
  )
}

test "a lock whose name is a prefix is in no class, and can protect a circle of classes"
    with scenarios {
  check_report(
    "--class inode --class buf --class inode_table --class inode",
    log: """
      a take inode_table
      a take inode1
      a take buf1
      a release buf1
      a release inode1
      a take buf2
      a take inode2

      """,
    report: """
      0 dangerous circles, 1 protected
      7 events, 1 task, 5 locks, 4 arrows
      Classes: inode* (2 locks), buf* (2 locks), inode_table* (0 locks)

      Locks, outermost first
        1: inode_table
        2: inode*
        3: buf*

      Circle 1, protected: inode* → buf* → inode*
        inode_table was held exclusively in every occurrence of every arrow.
        inode* → buf*, seen 1 time, first in task a
          1: a take inode_table
          2: a take inode1
          3: a take buf1
        buf* → inode*, seen 1 time, first in task a
          1: a take inode_table
          6: a take buf2
          7: a take inode2

      Arrows
        inode_table → inode*: line 2, held since line 1, seen 2 times
        inode_table → buf*: line 3, held since line 1, seen 2 times
        inode* → buf*: line 3, held since line 2, seen 1 time
        buf* → inode*: line 7, held since line 6, seen 1 time

      """,
  )
}

test "a class that only has arrows inside it is ranked first" with scenarios {
  check_report(
    "--class q --class q_io --boot '# boot'",
    log: """
      a take q1
      a take q2
      b try-take q_io1
      c try-take q_io2
      # boot
      b take q2
      b take q1

      """,
    report: """
      1 dangerous circle, 0 protected
      6 events, 3 tasks, 4 locks, 2 arrows, 2 boots
      Classes: q* (2 locks), q_io* (2 locks)

      Locks, outermost first
        1: q*
        no arrows: q_io*

      Circle 1, dangerous: q1 → q2 → q1
        No one exclusive lock is known to cover every occurrence of these arrows.
        q1 → q2, seen 1 time, first in task a
          1: a take q1
          2: a take q2
        q2 → q1, seen 1 time, first in task b
          6: b take q2
          7: b take q1

      Arrows
        q1 → q2: line 2, held since line 1, seen 1 time
        q2 → q1: line 7, held since line 6, seen 1 time

      """,
  )
}

test "an occurrence doesn't quote a line twice" with scenarios {
  check_report(
    "--class inode",
    log: """
      a take inode1
      a take log
      a take inode2

      """,
    report: """
      1 dangerous circle, 0 protected
      3 events, 1 task, 3 locks, 3 arrows
      Classes: inode* (2 locks)

      Locks, outermost first
        1: inode*
        2: log

      Circle 1, dangerous: inode* → log → inode*
        No one exclusive lock is known to cover every occurrence of these arrows.
        inode1 seems to, but it's in the class inode*.
        inode* → log, seen 1 time, first in task a
          1: a take inode1
          2: a take log
        log → inode*, seen 1 time, first in task a
          1: a take inode1
          2: a take log
          3: a take inode2

      Arrows
        inode* → log: line 2, held since line 1, seen 1 time
        inode1 → inode2: line 3, held since line 1, seen 1 time
        log → inode*: line 3, held since line 2, seen 1 time

      """,
  )
}

test "--class takes a class's name, as --hide and --recursive do" with scenarios {
  check_report(
    "--class 'inode*' --class 'buf*' --class inode",
    log: """
      shell take inode12
      shell take buf3
      shell release buf3
      shell release inode12
      flush take buf8
      flush take inode40

      """,
    report: """
      1 dangerous circle, 0 protected
      6 events, 2 tasks, 4 locks, 2 arrows
      Classes: inode* (2 locks), buf* (2 locks)

      Locks, outermost first
        1: inode*
        2: buf*

      Circle 1, dangerous: inode* → buf* → inode*
        No one exclusive lock is known to cover every occurrence of these arrows.
        inode* → buf*, seen 1 time, first in task shell
          1: shell take inode12
          2: shell take buf3
        buf* → inode*, seen 1 time, first in task flush
          5: flush take buf8
          6: flush take inode40

      Arrows
        inode* → buf*: line 2, held since line 1, seen 1 time
        buf* → inode*: line 6, held since line 5, seen 1 time

      """,
  )
}

type PrefixChar = letter | star

test "the name that a report gives a class means that class to every option" (
  rest: List<PrefixChar>,
  first: PrefixChar,
) with scenarios {
  with_tool(() => {
    stem = ([first] + rest).map(char => if char is :star { "*" } else { "i" }).join("")
    input = "t take {stem}1\nt take {stem}1\nt take x\nt take {stem}2\n"
    given = if stem == "*" { "**" } else { stem[..] }
    report = run_command("--text --class '{given}'", input: input).stdout
    [_, name, "(2", "locks)"] = report.lines()[2].words().list() else panic("it has both locks")

    for also in ["", "--hide '{name}'", "--recursive '{name}'"] {
      result = run_command("--text --class '{name}' {also}", input: input)
      expect result == run_command("--text --class '{given}' {also}", input: input)
      expect (result.stdout == report) == also.is_empty()
    }
  })
}

test "only one final star is dropped from a --class prefix" with scenarios {
  with_tool(() => {
    input = "t take a\nt take a1\nt take a*1\nt take a*2\nt take *b\n"
    expect run_command("--text --class 'a*' --class 'a**' --class '**'", input: input).stdout
      .contains("\nClasses: a* (1 lock), a** (2 locks), ** (1 lock)\n")
  })
}

test "an empty --class prefix is a bad option" with scenarios {
  with_tool(() => {
    expect run_command(each("log --class ''", "log --class a --class=", "log --text --class '*'"))
      == CommandResult { exit_code: 2, stderr: "lockpic: --class: can't be empty (see --help)\n" }
  })
}

test "the picture gives the classes under the totals" with scenarios {
  with_tool(() => {
    picture = run_command("--class b --class a", input: "t take a1\nt take a2\n").stdout
    expect viewer.panels(picture)[0].texts[1..]
      == ["2 events, 1 task, 2 locks, 1 arrow", "Classes: b* (0 locks), a* (2 locks)"]
  })
}

test "a --class prefix may be any bytes of a name" (odd: List<u8>) with scenarios {
  with_tool(() => {
    kept = without_strays(odd.filter(byte => not byte.is_space()))
    prefix = concat([[each(u8('x'), '-', 0xff)], kept])
    input = concat(["t take ", prefix, "1\nt take ", prefix, "\nt take ", prefix, "2\n"])
    star = if prefix.ends_with("*") { "*" } else { each("", "*") }
    options = shlex.join(["--text", "--class={system.decode_file_name(prefix)}{star}"])
    lines = run_command(options, input: input).stdout.lines()
    expect lines[0] == "1 dangerous circle, 0 protected" and lines[2].ends_with("* (2 locks)")
  })
}

test "--recursive can name a class" with scenarios {
  check_report(
    "--class buf --class inode --recursive 'inode*'",
    log: """
      a take inode1
      a take inode1
      a take buf1
      a take buf1

      """,
    report: """
      1 dangerous circle, 0 protected
      4 events, 1 task, 2 locks, 2 arrows
      Classes: buf* (1 lock), inode* (1 lock)
      buf1 isn't trusted to protect a circle: its holder took it again on line 4.

      Locks, outermost first
        1: inode*
        2: buf*

      Circle 1, dangerous: buf1 → buf1
        A task asked for a lock that it already held. If that's allowed, use --recursive.
        buf1 → buf1, seen 1 time, first in task a
          3: a take buf1
          4: a take buf1

      Arrows
        inode* → buf*: line 3, held since line 1, seen 1 time
        buf1 → buf1: line 4, held since line 3, seen 1 time

      """,
  )
}
