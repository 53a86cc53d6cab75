// These tests run the real main on a simulated machine. Each larger subject has a file in command/.
import shlex
import server/scenarios {
  CommandResult, check_all_or_nothing, read_file, read_file_bytes, run_command, write_file,
}
import ./command/tool { crossed, with_tool }

const example: [u8] = embed "../examples/kernel.log"
const two_boots: [u8] = embed "../examples/two_boots.log"
const inodes: [u8] = embed "../examples/inodes.log"

test "reads a file or standard input" with scenarios {
  with_tool(() => {
    expect run_command("log --text").stdout
      .starts_with("1 dangerous circle, 0 protected\n6 events,")
    expect run_command("", input: crossed) == run_command("log")
    expect run_command("-", input: crossed) == run_command("log")
  })
}

test "a log that's missing or has no events is refused" with scenarios {
  with_tool(() => {
    expect run_command("x")
      == CommandResult { exit_code: 2, stderr: "lockpic: \"x\": no such file or folder\n" }
    expect run_command("", input: each("", "booting\n")) == CommandResult {
      exit_code: 2,
      stderr: "lockpic: the log has no lines like `TASK take LOCK`\n",
    }
  })
}

test "the options reach the search" with scenarios {
  with_tool(() => {
    expect run_command("log --max-length 1").stdout
      .contains("There are circles of more than 1 lock.")
    expect run_command("log --enlarge 0").stdout.contains("Counted but not shown: 1 circle.")
    expect run_command("--recursive a", input: "t take a\nt take a").stdout.contains("0 dangerous")
    expect run_command(each("log --max-length 0", "log --enlarge -1")).exit_code == 2
  })
}

test "the picture is printed or saved" with scenarios {
  with_tool(() => {
    printed = run_command("log").stdout
    expect printed.starts_with("<svg ") and printed.ends_with("</svg>\n")
    expect run_command("log -o out.svg")
      == CommandResult { stderr: "1 dangerous circle, 0 protected\n" }
    expect read_file("out.svg") == printed
    expect run_command("log -o missing/out.svg").exit_code == 3
  })
}

test "the picture never overwrites the log" with scenarios {
  with_tool(() => {
    expect run_command(each("log -o log", "log -o ./log")).exit_code == 2
    expect read_file("log") == crossed
  })
}

test "nor a log that may have been piped in" with scenarios {
  with_tool(() => {
    contents = "{each("", "booting\n")}{crossed}"
    write_file("log", contents)
    expect run_command(each("-o log", "- --text -o log"), input: contents) == CommandResult {
      exit_code: 2,
      stderr: "lockpic: --out isn't an earlier result, so it may be the log that's being piped in (see --help)\n",
    }

    expect read_file("log") == contents
  })
}

test "nor one that was converted on the way, or that begins like a report" with scenarios {
  with_tool(() => {
    contents = each(
      crossed.replace("take", "acquire").replace("release", "unlock"),
      "# hunting a dangerous circle\n{crossed}",
    )
    write_file("log", contents)
    expect run_command("-o log", input: crossed).exit_code == 2
    expect read_file("log") == contents
  })
}

test "a pipe could be fed from any file, so none that holds anything else is replaced" (
  contents: List<u8>,
) with scenarios {
  with_tool(() => {
    earlier = each("", run_command("log").stdout, run_command("log --text").stdout)
    kept = concat([earlier, contents, "\nlast words"])
    write_file("out", kept)
    expect run_command("-o out", input: crossed).exit_code == 2
    expect read_file_bytes("out") == kept
  })
}

test "a piped log's result replaces an empty file or an earlier result, even one that seems to quote an event"
    with scenarios {
  with_tool(() => {
    quoting = "take take release\ntake take b\ntake release release\ntake take release"
    input = each(quoting, "t take alone")
    options = each("-", "- --text")
    write_file("out", each("", run_command("log").stdout, run_command("log --text").stdout))
    for _ in 0..2 {
      expect run_command("{options} -o out", input: input).exit_code == 0
      expect read_file("out") == run_command(options, input: input).stdout
    }
  })
}

test "a named log's result replaces any other file" with scenarios {
  with_tool(() => {
    write_file("out", each("some notes\n", crossed))
    expect run_command("log -o out").exit_code == 0
    expect read_file("out") == run_command("log").stdout
  })
}

test "whatever fails, the picture is saved whole or not at all" with scenarios {
  with_tool(() => check_all_or_nothing("log -o out.svg"))
}

test "the example has the circles that README.md describes" with scenarios {
  with_tool(() => {
    write_file("kernel.log", example)
    lines = run_command("kernel.log --text").stdout
    expect lines.lines().filter(line => line.starts_with("Circle ")).join("\n") == """
      Circle 1, dangerous: dir_cache → inode → dir_cache
      Circle 2, dangerous: address_space → page_cache → inode → address_space
      Circle 3, protected: socket → route_table → socket
      """
  })
}

test "so does the example of two boots, but only with --boot" with scenarios {
  with_tool(() => {
    circle = "Circle 1, dangerous: inode → dir_cache → inode"
    lines = run_command("--text --boot 'is booting'", input: two_boots).stdout
    expect lines.contains(circle) and lines.starts_with("""
      1 dangerous circle, 0 protected
      4 events, 1 task, 2 locks, 2 arrows, 2 boots
      Skipped 2 lines with no lock event, starting at line 1.
      """)
    expect not run_command("--text", input: two_boots).stdout.contains("inode → dir_cache → inode")
  })
}

test "so does the example of inodes, but only with --class" with scenarios {
  with_tool(() => {
    lines = run_command("--text --class inode --class buf", input: inodes).stdout
    expect lines.contains("Circle 1, dangerous: inode* → buf* → inode*") and lines.starts_with("""
      1 dangerous circle, 0 protected
      6 events, 2 tasks, 4 locks, 2 arrows
      Classes: inode* (2 locks), buf* (2 locks)
      """)
    expect run_command("--text", input: inodes).stdout
      .starts_with("0 dangerous circles, 0 protected")
  })
}

test "--hide does to the example what README.md says" with scenarios {
  with_tool(() => {
    lines = run_command("--text --hide heap --hide page_alloc", input: example).stdout
    expect lines.count(", held since line ") == 38 - 11 and lines.starts_with("""
      2 dangerous circles, 1 protected
      146 events, 4 tasks, 19 locks, 38 arrows
      Hidden: heap (6 arrows), page_alloc (6 arrows)

      Locks, outermost first
        1: mount_table net_big_lock tty proc_table
        2: dir_cache socket file_table address_space console run_queue
        3: route_table page_cache
        4: inode

      """)
    expect run_command("--text --hide inode", input: example).stdout.count(", dangerous: ") == 2
  })
}

test "a reader that asks to write is told so, and not to use --recursive" with scenarios {
  with_tool(() => {
    input = """
      a take-shared x
      a take x

      """
    expected = """
      1 dangerous circle, 0 protected
      2 events, 1 task, 1 lock, 1 arrow
      x isn't trusted to protect a circle: its holder took it again on line 2.

      Locks, outermost first
        1: x

      Circle 1, dangerous: x → x
        A task asked for a lock that it already held in the other mode. --recursive doesn't excuse that.
        x → x, seen 1 time, first in task a
          1: a take-shared x
          2: a take x

      Arrows
        x → x: line 2, held since line 1, seen 1 time

      """
    expect run_command("--text --recursive x", input: input) == CommandResult { stdout: expected }
  })
}

test "without --recursive too, it's only advised for a take in the same mode" with scenarios {
  with_tool(() => {
    input = """
      a take x
      a take-shared x
      b try-take y
      b take y

      """
    expected = """
      2 dangerous circles, 0 protected
      4 events, 2 tasks, 2 locks, 2 arrows
      x isn't trusted to protect a circle: its holder took it again on line 2.
      y isn't trusted to protect a circle: its holder took it again on line 4.

      Locks, outermost first
        1: x y

      Circle 1, dangerous: x → x
        A task asked for a lock that it already held in the other mode. --recursive doesn't excuse that.
        x → x, seen 1 time, first in task a
          1: a take x
          2: a take-shared x

      Circle 2, dangerous: y → y
        A task asked for a lock that it already held. If that's allowed, use --recursive.
        y → y, seen 1 time, first in task b
          3: b try-take y
          4: b take y

      Arrows
        x → x: line 2, held since line 1, seen 1 time
        y → y: line 4, held since line 3, seen 1 time

      """
    expect run_command("--text", input: input) == CommandResult { stdout: expected }
  })
}

test "whatever bytes are in a lock's name, --recursive is advised and can be followed" (
  odd: List<u8>,
) with scenarios {
  with_tool(() => {
    name = concat([[each(u8('x'), '-', 0xff, 0)], odd.filter(byte => not byte.is_space()), "_"])
    input = concat(["t take ", name, "\nt take ", name, "\n"])
    expect run_command("--text", input: input).stdout.contains("use --recursive.")

    options = shlex.join(["--text", "--recursive={system.decode_file_name(without_strays(name))}"])
    expect run_command(options, input: input).stdout.starts_with("0 dangerous circles")
  })
}
