// A log may have taken a week to catch, so this keeps the result from being saved over it.
import io
import ./picture
import ./report

pub table OutIsLog | message: LogLine {
  surely           | "--out is the log"
  perhaps          | "--out isn't an earlier result, so it may be the log that's being piped in"
}

// Has `consume` read the log, which is standard input if it's none. Fails if saving to `out` might
// replace it.
pub fn read_log<T, E>(
  log: Path?,
  out: Path?,
  consume: fn(take io.Reader) -> T fails E | io.Error,
) -> T {
  reader = open_log(log, out)
  is_stream = reader.size() is none
  if is_stream { check_expendable(out) }
  consumed = consume(reader)

  // The file may have filled up since, as in `tee log | lockpic -o log`.
  if is_stream { check_expendable(out) }
  consumed
}

// Fails if `out` is the log's own file. It's pub for the sake of the claim in main.stet.
pub fn open_log(log: Path?, out: Path?) -> io.Reader {
  claim if succeeds and log is some(path) and out is some(target) {
    io.is_same_file(path, target) returned false
  }

  if log is some(path) {
    if out is some(target) and io.is_same_file(path, target) { fail OutIsLog.surely }
    return io.reader(path)
  }

  redirected = io.open_stdin() else return io.stdin()
  if out is some(target)
      and io.stat(target) is some(stat)
      and stat.is_same_file(redirected.stat()) {
    fail OutIsLog.surely
  }

  redirected.into_reader()
}

// There's no telling where a stream comes from, or what was done to it on the way, as in
// `zcat log | lockpic -o log`. So this fails if `out` holds anything but a picture or a report.
fn check_expendable(out: Path?) {
  path = out else return
  if io.stat(path)?.kind != :file { return }
  var reader = io.reader(path)
  first = reader.read_line() else return
  var last = copy first
  while reader.read_line() is some(line) { last = line }
  if not picture.is_picture(first, last) and not report.is_report(first, last) {
    fail OutIsLog.perhaps
  }
}
