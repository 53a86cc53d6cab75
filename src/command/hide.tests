// Tests of --hide.
import shlex
import system
import server/scenarios { CommandResult, run_command }
import ../capture { without_strays }
import ./tool { check_report, with_tool }

test "a hidden lock has no rank, and its arrows aren't listed" with scenarios {
  check_report(
    "--hide heap",
    log: """
      a take proc
      a take heap
      a release heap
      a take file
      a take heap

      """,
    report: """
      0 dangerous circles, 0 protected
      5 events, 1 task, 3 locks, 3 arrows
      Hidden: heap (2 arrows)

      Locks, outermost first
        1: proc
        2: file

      Arrows
        proc → file: line 4, held since line 1, seen 1 time

      """,
  )
}

test "a lock whose arrows are all hidden has no rank" with scenarios {
  check_report(
    "--hide log",
    log: """
      a take dir
      a take log
      a take disk
      a release disk
      a release log
      b take log
      b take timer

      """,
    report: """
      0 dangerous circles, 0 protected
      7 events, 2 tasks, 4 locks, 4 arrows
      Hidden: log (3 arrows)

      Locks, outermost first
        1: dir
        2: disk
        no arrows: timer

      Arrows
        dir → disk: line 3, held since line 1, seen 1 time

      """,
  )
}

test "each --hide name is given once, with the arrows that it hid" with scenarios {
  check_report(
    "--hide page --hide hepa --hide heap --hide page --hide rng",
    log: """
      a take rng
      a release rng
      a take heap
      a take page
      a release page
      a release heap
      b take heap2
      b take tty
      b release heap2
      b take heap

      """,
    report: """
      0 dangerous circles, 0 protected
      10 events, 2 tasks, 5 locks, 3 arrows
      Hidden: page (1 arrow), hepa (0 arrows), heap (2 arrows), rng (0 arrows)

      Locks, outermost first
        1: heap2
        2: tty

      Arrows
        heap2 → tty: line 8, held since line 7, seen 1 time

      """,
  )
}

test "--hide can name a class, but not a lock in one" with scenarios {
  check_report(
    "--class inode --class buf --hide 'buf*' --hide inode1",
    log: """
      a take inode1
      a take inode2
      a take buf1
      a take buf2
      a take disk

      """,
    report: """
      0 dangerous circles, 0 protected
      5 events, 1 task, 5 locks, 5 arrows
      Classes: inode* (2 locks), buf* (2 locks)
      Hidden: buf* (3 arrows), inode1 (0 arrows)

      Locks, outermost first
        1: inode*
        2: disk

      Arrows
        inode1 → inode2: line 2, held since line 1, seen 1 time
        inode* → disk: line 5, held since line 1, seen 1 time

      """,
  )
}

test "a hidden lock still protects a circle" with scenarios {
  check_report(
    "--hide big",
    log: """
      a take big
      a take x
      a take y
      a release x
      a release y
      a take y
      a take x

      """,
    report: """
      0 dangerous circles, 1 protected
      7 events, 1 task, 3 locks, 4 arrows
      Hidden: big (2 arrows)

      Locks, outermost first
        1: x
        2: y

      Circle 1, protected: x → y → x
        big was held exclusively in every occurrence of every arrow.
        x → y, seen 1 time, first in task a
          1: a take big
          2: a take x
          3: a take y
        y → x, seen 1 time, first in task a
          1: a take big
          6: a take y
          7: a take x

      Arrows
        x → y: line 3, held since line 2, seen 1 time
        y → x: line 7, held since line 6, seen 1 time

      """,
  )
}

test "a circle through a hidden lock stays in view" with scenarios {
  check_report(
    "--hide heap",
    log: """
      a take heap
      a take page
      a release heap
      a release page
      b take tty
      b take page
      b take heap

      """,
    report: """
      1 dangerous circle, 0 protected
      7 events, 2 tasks, 3 locks, 4 arrows
      Hidden: heap (3 arrows)

      Locks, outermost first
        1: tty
        2: page

      Circle 1, dangerous: heap → page → heap
        No one exclusive lock is known to cover every occurrence of these arrows.
        heap → page, seen 1 time, first in task a
          1: a take heap
          2: a take page
        page → heap, seen 1 time, first in task b
          6: b take page
          7: b take heap

      Arrows
        tty → page: line 6, held since line 5, seen 1 time

      """,
  )
}

test "what's hidden is given before any warning" with scenarios {
  check_report(
    "--boot booting --hide heap",
    log: """
      a take inode
      a take dir
      a take heap
      kernel is booting
      b take dir
      b take inode
      b take heap

      """,
    report: """
      1 dangerous circle, 0 protected
      6 events, 2 tasks, 3 locks, 4 arrows, 2 boots
      Hidden: heap (2 arrows)
      Skipped 1 line with no lock event, starting at line 4.

      Locks, outermost first
        1: inode
        2: dir

      Circle 1, dangerous: inode → dir → inode
        No one exclusive lock is known to cover every occurrence of these arrows.
        inode → dir, seen 1 time, first in task a
          1: a take inode
          2: a take dir
        dir → inode, seen 1 time, first in task b
          5: b take dir
          6: b take inode

      Arrows
        inode → dir: line 2, held since line 1, seen 1 time
        dir → inode: line 6, held since line 5, seen 1 time

      """,
  )
}

test "hiding everything is no error" with scenarios {
  check_report(
    "--hide heap --hide page",
    log: """
      a take heap
      a take page

      """,
    report: """
      0 dangerous circles, 0 protected
      2 events, 1 task, 2 locks, 1 arrow
      Hidden: heap (1 arrow), page (1 arrow)

      Locks, outermost first

      Arrows

      """,
  )
}

test "an empty --hide name is a bad option" with scenarios {
  with_tool(() => {
    expect run_command(each("--text --hide ''", "--hide a --hide="), input: "a take heap\n")
      == CommandResult { exit_code: 2, stderr: "lockpic: --hide: can't be empty (see --help)\n" }
  })
}

test "--hide can name a lock with any bytes" (odd: List<u8>) with scenarios {
  with_tool(() => {
    kept = without_strays(odd.filter(byte => not byte.is_space()))
    name = concat([[each(u8('x'), '-', 0xff)], kept])
    input = concat(["t take a\nt take ", name, "\n"])
    options = shlex.join(["--text", "--hide={system.decode_file_name(name)}"])
    expect run_command(options, input: input).stdout
      .ends_with(" (1 arrow)\n\nLocks, outermost first\n  no arrows: a\n\nArrows\n")
  })
}

test "a --hide name can't add a line to the report, or reach a terminal" with scenarios {
  with_tool(() => {
    text = run_command("log --text --hide 'x\n\u{1b}[2J'").stdout
    expect text.lines()[2].ends_with("[2J (0 arrows)") and not text.contains("\u{1b}")
  })
}
