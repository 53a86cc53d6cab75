// Tests of a task that asks for a lock of its own, and of --recursive.
import shlex
import system
import server/scenarios { run_command }
import ../capture { without_strays }
import ./tool { check_report, with_tool }

test "a reader that asks to write is told so, and not to use --recursive" with scenarios {
  check_report(
    "--recursive x",
    log: """
      a take-shared x
      a take x

      """,
    report: """
      1 dangerous circle, 0 protected
      2 events, 1 task, 1 lock, 1 arrow
      x isn't trusted to protect a circle: its holder took it again on line 2.

      Locks, outermost first
        1: x

      Circle 1, dangerous: x → x
        A task asked for a lock that it already held in the other mode. --recursive doesn't excuse that.
        x → x, seen 1 time, first in task a
          1: a take-shared x
          2: a take x

      Arrows
        x → x: line 2, held since line 1, seen 1 time

      """,
  )
}

test "--recursive is only advised for a second take in the same mode" with scenarios {
  check_report(
    log: """
      a take x
      a take-shared x
      b try-take y
      b take y

      """,
    report: """
      2 dangerous circles, 0 protected
      4 events, 2 tasks, 2 locks, 2 arrows
      x isn't trusted to protect a circle: its holder took it again on line 2.
      y isn't trusted to protect a circle: its holder took it again on line 4.

      Locks, outermost first
        1: x y

      Circle 1, dangerous: x → x
        A task asked for a lock that it already held in the other mode. --recursive doesn't excuse that.
        x → x, seen 1 time, first in task a
          1: a take x
          2: a take-shared x

      Circle 2, dangerous: y → y
        A task asked for a lock that it already held. If that's allowed, use --recursive.
        y → y, seen 1 time, first in task b
          3: b try-take y
          4: b take y

      Arrows
        x → x: line 2, held since line 1, seen 1 time
        y → y: line 4, held since line 3, seen 1 time

      """,
  )
}

test "whatever bytes are in a lock's name, --recursive is advised and can be followed" (
  odd: List<u8>,
) with scenarios {
  with_tool(() => {
    name = concat([[each(u8('x'), '-', 0xff, 0)], odd.filter(byte => not byte.is_space()), "_"])
    input = concat(["t take ", name, "\nt take ", name, "\n"])
    expect run_command("--text", input: input).stdout.contains("use --recursive.")

    options = shlex.join(["--text", "--recursive={system.decode_file_name(without_strays(name))}"])
    expect run_command(options, input: input).stdout.starts_with("0 dangerous circles")
  })
}
