// Tests that the logs in examples/ give what README.md says.
import server/scenarios { run_command, write_file }
import ./tool { with_tool }

const readme: [u8] = embed "../../README.md"
const first_log: [u8] = embed "../../examples/crossed.log"
const example: [u8] = embed "../../examples/kernel.log"
const two_boots: [u8] = embed "../../examples/two_boots.log"
const inodes: [u8] = embed "../../examples/inodes.log"

// The text as README.md shows it, in an indented block of its own.
fn as_block(text: Str) -> Text {
  "\n\n{text.lines().map(line => if line.is_empty() { "\n" } else { "    {line}\n" }).join("")}\n"
}

test "README.md shows examples/crossed.log and its whole report" with scenarios {
  with_tool(() => {
    write_file("crossed.log", first_log)
    expect readme.contains(as_block(first_log.utf8_lossy()))
    expect readme.contains(as_block(run_command("crossed.log --text").stdout))
  })
}

test "examples/kernel.log has the circles that README.md describes" with scenarios {
  with_tool(() => {
    write_file("kernel.log", example)
    lines = run_command("kernel.log --text").stdout
    expect lines.lines().filter(line => line.starts_with("Circle ")).join("\n") == """
      Circle 1, dangerous: dir_cache → inode → dir_cache
      Circle 2, dangerous: address_space → page_cache → inode → address_space
      Circle 3, protected: socket → route_table → socket
      """
  })
}

test "examples/two_boots.log has the circle in README.md, but only with --boot" with scenarios {
  with_tool(() => {
    circle = "Circle 1, dangerous: inode → dir_cache → inode"
    lines = run_command("--text --boot 'is booting'", input: two_boots).stdout
    expect lines.contains(circle) and lines.starts_with("""
      1 dangerous circle, 0 protected
      4 events, 1 task, 2 locks, 2 arrows, 2 boots
      Skipped 2 lines with no lock event, starting at line 1.
      """)
    expect not run_command("--text", input: two_boots).stdout.contains("inode → dir_cache → inode")
  })
}

test "examples/inodes.log has the circle in README.md, but only with --class" with scenarios {
  with_tool(() => {
    lines = run_command("--text --class inode --class buf", input: inodes).stdout
    expect lines.contains("Circle 1, dangerous: inode* → buf* → inode*") and lines.starts_with("""
      1 dangerous circle, 0 protected
      6 events, 2 tasks, 4 locks, 2 arrows
      Classes: inode* (2 locks), buf* (2 locks)
      """)
    expect run_command("--text", input: inodes).stdout
      .starts_with("0 dangerous circles, 0 protected")
  })
}

test "--hide does to examples/kernel.log what README.md says" with scenarios {
  with_tool(() => {
    lines = run_command("--text --hide heap --hide page_alloc", input: example).stdout
    expect lines.count(", held since line ") == 38 - 11 and lines.starts_with("""
      2 dangerous circles, 1 protected
      146 events, 4 tasks, 19 locks, 38 arrows
      Hidden: heap (6 arrows), page_alloc (6 arrows)

      Locks, outermost first
        1: mount_table net_big_lock tty proc_table
        2: dir_cache socket file_table address_space console run_queue
        3: route_table page_cache
        4: inode

      """)
    expect run_command("--text --hide inode", input: example).stdout.count(", dangerous: ") == 2
  })
}
