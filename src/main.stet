// The command: it reads the options and the log, and writes the result. No other module uses ports.
import cli
import io
import streams
import system
import ./capture { CapturedLine }
import ./options { Options, Patterns }
import ./picture
import ./report
import ./study { Study }
import ./trace { Trace }
import ./wording

// The only write is to the path that was checked against the log.
claim before io.save_or_print(target, _) {
  last open_log(_, checked) returned _ and identical(checked, target)
}

claim never uses files except [files.read, io.save_or_print]

table OutIsLog | message: LogLine {
  surely       | "--out is the log"
  perhaps      | "--out isn't an earlier result, so it may be the log that's being piped in"
}

// There's no telling where a stream comes from, or what was done to it on the way, as in
// `zcat log | lockpic -o log`. So this fails if `out` holds anything but a picture or a report.
fn check_expendable(out: Path?) {
  path = out else return
  if io.stat(path)?.kind != :file { return }
  var reader = io.reader(path)
  first = reader.read_line() else return
  var last = copy first
  while reader.read_line() is some(line) { last = line }
  if not picture.is_picture(first, last) and not report.is_report(first, last) {
    fail OutIsLog.perhaps
  }
}

// The log may have taken a week to catch, so this fails if saving to `out` would replace it.
fn open_log(log: Path?, out: Path?) -> io.Reader {
  claim if succeeds and log is some(path) and out is some(target) {
    io.is_same_file(path, target) returned false
  }

  if log is some(path) {
    if out is some(target) and io.is_same_file(path, target) { fail OutIsLog.surely }
    return io.reader(path)
  }

  redirected = io.open_stdin() else return io.stdin()
  if out is some(target)
      and io.stat(target) is some(stat)
      and stat.is_same_file(redirected.stat()) {
    fail OutIsLog.surely
  }

  redirected.into_reader()
}

// Unlike `each_line`, a LineReader shows whether the last line had its end.
fn replay(take reader: io.Reader, patterns: Patterns) -> Trace {
  var replayed = Trace.new(patterns.recursive, patterns.boot_texts, patterns.prefixes)
  var lines = streams.LineReader.new(system.no_limit)
  while lines.next(() => reader.next()) {
    replayed.add_line(CapturedLine.new(lines.line_with_ending(), is_first: lines.number == 1))
  }

  replayed
}

fn read_trace(options: Options, patterns: Patterns) -> Trace {
  out = options.out?.path()
  reader = open_log(options.log?.path(), out)
  is_stream = reader.size() is none
  if is_stream { check_expendable(out) }
  replayed = replay(reader, patterns)

  // The file may have filled up since, as in `tee log | lockpic -o log`.
  if is_stream { check_expendable(out) }
  replayed
}

fn main() -> u8 {
  options = cli.read<Options>("lockpic") catch e { return cli.report(e) }
  patterns = options.patterns()
  replayed = read_trace(options, patterns) catch e {
    return match e {
      OutIsLog(clash) => cli.report(cli.invalid("lockpic", clash.message))
      io.Error(reason) => io.report(2, "lockpic: {reason}")
      streams.LineTooLong(_) => panic("a line may be of any length")
    }
  }

  // An empty picture would look like good news.
  if replayed.event_count == 0 {
    return io.report(2, "lockpic: the log has no lines like `TASK take LOCK`")
  }

  result = Study.new(replayed, options.max_length, options.enlarge, patterns.hide)
  output = if options.text { report.write(result) } else { picture.draw(result) }
  io.save_or_print(options.out?.path(), add => add(output)) catch e {
    return io.report(3, "lockpic: {e}")
  }

  if options.out is not none { io.print_error(wording.headline(result)) }
  0
}
