// The log's format. An event is a line such as `[ 12.5] shell take inode fs.c:80`: any number of
// bracketed prefixes, then a task, a verb and a lock, and then whatever the author likes.

pub type Mode = exclusive | shared

// A take that can't wait is a try-lock that succeeded.
pub type Action = acquire(mode: Mode, can_wait: Bool) | release

// Names are bytes, so that two names that aren't UTF-8 are never mistaken for each other.
pub data Event { task: [u8], action: Action, lock: [u8] }

pub type Line =
  | event(Event)
  | comment  // Blank lines count as comments.
  | other    // The kernel's other messages, or an event that was garbled or cut short.

table action_of(verb: Str) -> Action? {
  "take"                        => :acquire(:exclusive, true)
  "take-shared"                 => :acquire(:shared, true)
  "try-take"                    => :acquire(:exclusive, false)
  "try-take-shared"             => :acquire(:shared, false)
  "release" or "release-shared" => :release
  else                          => none
}

const byte_order_mark = "\u{feff}"
const escape: u8 = 0x1b

// A log may also begin with one of UTF-16's marks. Without that and its NULs, it reads as ASCII.
pub fn without_opening_mark(first_line: [u8]) -> [u8] {
  if first_line.be16(0) is some(0xfeff | 0xfffe) { return first_line[2..] }
  first_line.strip_prefix(byte_order_mark) else first_line
}

// The size of the NUL, byte-order mark or escape code that these bytes end with, or else 0.
fn stray_size(bytes: [u8]) -> Size {
  last = bytes.last() else return 0
  if last == 0 { return 1 }
  if bytes.ends_with(byte_order_mark) { return byte_order_mark.size }
  if not last.is_letter() { return 0 }

  var start = bytes.size - 1
  while start > 0 and bytes[start - 1] is '0'..='9' | ';' { start -= 1 }
  if bytes[..start].ends_with([escape, '[']) { bytes.size - start + 2 } else { 0 }
}

// Serial captures are littered with NULs, byte-order marks and escape codes. Each is dropped as it
// ends, so one that another interrupted is dropped too.
pub fn without_strays(line: [u8]) -> List<u8> {
  claim if is_plain(line) { result == line }

  var kept = List<u8>()
  kept.reserve(line.size)
  for byte in line {
    kept.push(byte)
    kept.truncate(kept.size - stray_size(kept))
  }

  kept
}

// A quick test that spares most lines from being copied by `without_strays`.
pub fn is_plain(line: [u8]) -> Bool {
  not line.has(0) and not line.has(escape) and not line.has(byte_order_mark[0])
}

fn without_prefixes(line: [u8]) -> [u8] {
  var rest = line.trim_start()
  while rest.starts_with("[") and rest.find(']') is some(end) {
    rest = rest[end + 1..].trim_start()
  }

  rest
}

fn parse_event(line: [u8]) -> Event? {
  var words = without_prefixes(line).words()
  task = try words.next()
  verb = try words.next()
  lock = try words.next()
  Event { task, action: try action_of(try verb.utf8()), lock }
}

pub fn parse(line: [u8]) -> Line {
  text = line.trim()

  // A CR in the middle may end a line, so more events could pass for trailing words or a comment.
  if text.has('\r') { return :other }
  if text.is_empty() or text.starts_with("#") { return :comment }
  if parse_event(line) is some(event) { :event(event) } else { :other }
}
