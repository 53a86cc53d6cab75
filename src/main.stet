// The command: it reads the options and the log, and writes the result. No other module uses ports.
import cli
import io
import ./log

// Draws the order in which a kernel's tasks take their locks, and the circles in that order.
data Options {
  log: cli.FileOrDash?,  // lines of `TASK take|release LOCK` (default: standard input)
}

Options is cli.Cli { log as "LOG" }

fn count_events(path: Path?) -> Int {
  var count = 0
  io.reader_or_stdin(path).each_line(line => {
    if log.parse(line) is :event(_) { count += 1 }
  })

  count
}

fn main() -> u8 {
  options = cli.read<Options>("lockpic") catch e { return cli.report(e) }
  count = count_events(options.log?.path()) catch e { return io.report(2, "lockpic: {e}") }

  // An empty picture would look like good news.
  if count == 0 {
    return io.report(2, "lockpic: the log has no lines like `TASK take LOCK`")
  }

  Console.print(count.with_noun("event", "events"))
  0
}
