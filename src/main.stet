// The command: it reads the options and the log, and writes the result. Only this module and
// overwrite.stet use ports.
import cli
import io
import streams
import system
import ./capture { CapturedLine }
import ./options { Options, Patterns }
import ./overwrite { OutIsLog }
import ./picture
import ./report
import ./study { Study }
import ./trace { Trace }
import ./wording

// The only write is to the path that was checked against the log.
claim before io.save_or_print(target, _) {
  last overwrite.open_log(_, checked) returned _ and identical(checked, target)
}

claim never uses files except [files.read, io.save_or_print]

// Unlike `each_line`, a LineReader shows whether the last line had its end.
fn replay(take reader: io.Reader, patterns: Patterns) -> Trace {
  var replayed = Trace.new(patterns.recursive, patterns.boot_texts, patterns.prefixes)
  var lines = streams.LineReader.new(system.no_limit)
  while lines.next(() => reader.next()) {
    replayed.add_line(CapturedLine.new(lines.line_with_ending(), is_first: lines.number == 1))
  }

  replayed
}

fn main() -> u8 {
  options = cli.read<Options>("lockpic") catch e { return cli.report(e) }
  patterns = options.patterns()
  log = options.log?.path()
  out = options.out?.path()
  replayed = overwrite.read_log(log, out, reader => replay(reader, patterns)) catch e {
    return match e {
      OutIsLog(clash) => cli.report(cli.invalid("lockpic", clash.message))
      io.Error(reason) => io.report(2, "lockpic: {reason}")
      streams.LineTooLong(_) => panic("a line may be of any length")
    }
  }

  // An empty picture would look like good news.
  if replayed.event_count == 0 {
    return io.report(2, "lockpic: the log has no lines like `TASK take LOCK`")
  }

  result = Study.new(replayed, options.max_length, options.enlarge, patterns.hide)
  output = if options.text { report.write(result) } else { picture.draw(result) }
  io.save_or_print(out, add => add(output)) catch e { return io.report(3, "lockpic: {e}") }

  if out is not none { io.print_error(wording.headline(result)) }
  0
}
