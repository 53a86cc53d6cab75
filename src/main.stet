// The command: it reads the options and the log, and writes the result. No other module uses ports.
import cli
import io
import ./cycles { Length }
import ./log { parse }
import ./picture
import ./report
import ./study { Study }
import ./trace { Trace }

// The only write is to the path that was checked against the log.
claim before io.save_or_print(target, _) {
  last open_log(_, checked) returned _ and identical(checked, target)
}

claim never uses files except [files.read, io.save_or_print]

// Draws the order in which a kernel's tasks take their locks, and the circles in that order.
data Options {
  log: cli.FileOrDash?,    // lines of `TASK take|release LOCK` (default: standard input)
  out: cli.File?,          // save to FILE (default: standard output)
  text: Bool,              // write a text report, and not an SVG picture
  max_length: Length = 4,  // look for circles of up to N locks
  enlarge: Size = 100,     // show the log lines of the worst N circles
  recursive: List<Text>,   // a lock that its holder may take again
}

Options is cli.Cli {
  log as "LOG", out as "-o --out FILE", recursive as "--recursive LOCK"
}

table OutIsLog | message: LogLine {
  surely       | "--out is the log"
  perhaps      | "--out has lock events, so it may be the log"
}

// Whether this file has lock events, and isn't an earlier picture or report that quotes some.
fn looks_like_log(path: Path) -> Bool {
  if io.stat(path)?.kind != :file { return false }
  var reader = io.reader(path)
  first = reader.read_line() else return false
  if parse(first) is :event(_) { return true }
  if first.starts_with("<svg ") or first.contains(" dangerous circle") { return false }
  while reader.read_line() is some(line) {
    if parse(line) is :event(_) { return true }
  }

  false
}

// The log may have taken a week to catch, so this fails if saving to `out` would replace it.
fn open_log(log: Path?, out: Path?) -> io.Reader {
  claim if succeeds and log is some(path) and out is some(target) {
    io.is_same_file(path, target) returned false
  }

  if log is some(path) {
    if out is some(target) and io.is_same_file(path, target) { fail OutIsLog.surely }
    return io.reader(path)
  }

  redirected = io.open_stdin() else {
    // There's no telling where a stream comes from, as in `cat log | lockpic -o log`.
    if out is some(target) and looks_like_log(target) { fail OutIsLog.perhaps }
    return io.stdin()
  }

  if out is some(target)
      and io.stat(target) is some(stat)
      and stat.is_same_file(redirected.stat()) {
    fail OutIsLog.surely
  }

  redirected.into_reader()
}

fn read_trace(options: Options) -> Trace {
  var replayed = Trace.new(options.recursive)
  open_log(options.log?.path(), options.out?.path()).each_line(line => replayed.add_line(line))
  replayed
}

fn main() -> u8 {
  options = cli.read<Options>("lockpic") catch e { return cli.report(e) }
  replayed = read_trace(options) catch e {
    return match e {
      OutIsLog(clash) => cli.report(cli.invalid("lockpic", clash.message))
      io.Error(reason) => io.report(2, "lockpic: {reason}")
    }
  }

  // An empty picture would look like good news.
  if replayed.event_count == 0 {
    return io.report(2, "lockpic: the log has no lines like `TASK take LOCK`")
  }

  result = Study.new(replayed, options.max_length, options.enlarge)
  output = if options.text { report.write(result) } else { picture.draw(result) }
  io.save_or_print(options.out?.path(), add => add(output)) catch e {
    return io.report(3, "lockpic: {e}")
  }

  if options.out is not none { io.print_error(result.headline()) }
  0
}
