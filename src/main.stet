// The command: it reads the options and the log, and writes the result. No other module uses ports.
import cli
import io
import ./cycles { Length }
import ./report
import ./study { Study }
import ./trace { Trace }

// Draws the order in which a kernel's tasks take their locks, and the circles in that order.
data Options {
  log: cli.FileOrDash?,    // lines of `TASK take|release LOCK` (default: standard input)
  max_length: Length = 4,  // look for circles of up to N locks
  enlarge: Size = 100,     // show the log lines of the worst N circles
  recursive: List<Text>,   // a lock that its holder may take again
}

Options is cli.Cli { log as "LOG", recursive as "--recursive LOCK" }

fn read_trace(path: Path?, recursive: [Text]) -> Trace {
  var replayed = Trace.new(recursive)
  io.reader_or_stdin(path).each_line(line => replayed.add_line(line))
  replayed
}

fn main() -> u8 {
  options = cli.read<Options>("lockpic") catch e { return cli.report(e) }
  replayed = read_trace(options.log?.path(), options.recursive) catch e {
    return io.report(2, "lockpic: {e}")
  }

  // An empty picture would look like good news.
  if replayed.event_count == 0 {
    return io.report(2, "lockpic: the log has no lines like `TASK take LOCK`")
  }

  output = report.write(Study.new(replayed, options.max_length, options.enlarge))
  io.with_stdout(add => add(output)) catch e { return io.report(3, "lockpic: {e}") }
  0
}
