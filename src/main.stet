// The command: it reads the options and the log, and writes the result. No other module uses ports.
import cli
import io
import streams
import system
import ./capture { CapturedLine }
import ./cycles { Length }
import ./picture
import ./report
import ./study { Study }
import ./trace { Trace }
import ./wording

// The only write is to the path that was checked against the log.
claim before io.save_or_print(target, _) {
  last open_log(_, checked) returned _ and identical(checked, target)
}

claim never uses files except [files.read, io.save_or_print]

type NonEmpty = Text where not it.is_empty(), "can't be empty"

// A class may be given by its name, which is its prefix and a star.
fn class_prefix(given: Str) -> Str { given.trim_suffix("*") }

type ClassOption = Text where not class_prefix(it).is_empty(), "can't be empty"

// Draws the order in which a kernel's tasks take their locks, and the circles in that order.
data Options {
  log: cli.FileOrDash?,      // lines of `TASK take|release LOCK` (default: standard input)
  out: cli.File?,            // save to FILE (default: standard output)
  text: Bool,                // write a text report, and not an SVG picture
  max_length: Length = 4,    // look for circles of up to N locks
  enlarge: Size = 100,       // show the log lines of the worst N circles
  recursive: List<Text>,     // a lock or class that its holder may take again
  boot: List<cli.AnyText>,   // a line that contains TEXT marks a new boot
  class: List<ClassOption>,  // group the locks that start with PREFIX into the class PREFIX*
  hide: List<NonEmpty>,      // leave out a lock or class and its arrows, but not its circles
} where boot.all(given => given.text() != ""), "--boot can't be empty"

Options is cli.Cli {
  log as "LOG",
  out as "-o --out FILE",
  recursive as "--recursive LOCK",
  boot as "--boot TEXT",
  class as "--class PREFIX",
  hide as "--hide NAME"
}

table OutIsLog | message: LogLine {
  surely       | "--out is the log"
  perhaps      | "--out isn't an earlier result, so it may be the log that's being piped in"
}

// There's no telling where a stream comes from, or what was done to it on the way, as in
// `zcat log | lockpic -o log`. So this fails if `out` holds anything but a picture or a report.
fn check_expendable(out: Path?) {
  path = out else return
  if io.stat(path)?.kind != :file { return }
  var reader = io.reader(path)
  first = reader.read_line() else return
  var last = copy first
  while reader.read_line() is some(line) { last = line }
  if not picture.is_picture(first, last) and not report.is_report(first, last) {
    fail OutIsLog.perhaps
  }
}

// The log may have taken a week to catch, so this fails if saving to `out` would replace it.
fn open_log(log: Path?, out: Path?) -> io.Reader {
  claim if succeeds and log is some(path) and out is some(target) {
    io.is_same_file(path, target) returned false
  }

  if log is some(path) {
    if out is some(target) and io.is_same_file(path, target) { fail OutIsLog.surely }
    return io.reader(path)
  }

  redirected = io.open_stdin() else return io.stdin()
  if out is some(target)
      and io.stat(target) is some(stat)
      and stat.is_same_file(redirected.stat()) {
    fail OutIsLog.surely
  }

  redirected.into_reader()
}

// Unlike `each_line`, a LineReader shows whether the last line had its end.
fn replay(take reader: io.Reader, options: Options) -> Trace {
  recursive = options.recursive.map(name => system.raw_name_bytes(name))
  boot_texts = options.boot.map(given => system.raw_name_bytes(given.text()))
  prefixes = options.class.map(given => system.raw_name_bytes(class_prefix(given)))
  var replayed = Trace.new(recursive, boot_texts, prefixes)
  var lines = streams.LineReader.new(system.no_limit)
  while lines.next(() => reader.next()) {
    replayed.add_line(CapturedLine.new(lines.line_with_ending(), is_first: lines.number == 1))
  }

  replayed
}

fn read_trace(options: Options) -> Trace {
  out = options.out?.path()
  reader = open_log(options.log?.path(), out)
  is_stream = reader.size() is none
  if is_stream { check_expendable(out) }
  replayed = replay(reader, options)

  // The file may have filled up since, as in `tee log | lockpic -o log`.
  if is_stream { check_expendable(out) }
  replayed
}

fn main() -> u8 {
  options = cli.read<Options>("lockpic") catch e { return cli.report(e) }
  replayed = read_trace(options) catch e {
    return match e {
      OutIsLog(clash) => cli.report(cli.invalid("lockpic", clash.message))
      io.Error(reason) => io.report(2, "lockpic: {reason}")
      streams.LineTooLong(_) => panic("a line may be of any length")
    }
  }

  // An empty picture would look like good news.
  if replayed.event_count == 0 {
    return io.report(2, "lockpic: the log has no lines like `TASK take LOCK`")
  }

  hide = options.hide.map(name => system.raw_name_bytes(name))
  result = Study.new(replayed, options.max_length, options.enlarge, hide)
  output = if options.text { report.write(result) } else { picture.draw(result) }
  io.save_or_print(options.out?.path(), add => add(output)) catch e {
    return io.report(3, "lockpic: {e}")
  }

  if options.out is not none { io.print_error(wording.headline(result)) }
  0
}
