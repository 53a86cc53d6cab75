// Tidies each line of a log as it was captured. Only this module knows about stray bytes, which are
// NULs, byte-order marks and escape codes.

const byte_order_mark = "\u{feff}"
const escape: u8 = 0x1b

// `text` is what's quoted, and searched for a --boot text. It keeps the stray bytes and any CR,
// since that text may have been copied from the log with them.
pub type CapturedLine {
  pub readonly text: [u8],
  has_end: Bool,
  cleaned: List<u8>?,  // It's none for most lines, which have nothing to drop.
}
  claim @legible() == without_strays(@text)

// `bytes` ends with the line's LF, if it has one.
pub fn CapturedLine.new(bytes: [u8], is_first: Bool) -> CapturedLine {
  ended = bytes.strip_suffix("\n")
  whole = ended else bytes
  text = if is_first { without_opening_mark(whole) } else { whole }
  cleaned = if is_plain(text) { none } else { without_strays(text) }
  CapturedLine { text, has_end: ended is not none, cleaned }
}

// What's parsed: the text without its stray bytes.
pub fn CapturedLine.legible(self) -> [u8] {
  if @cleaned is some(cleaned) { cleaned } else { @text }
}

// Whether the log stops in the middle of this line. A freeze may have cut it inside a lock's name.
pub fn CapturedLine.is_cut(self) -> Bool { not @has_end and not @legible().trim().is_empty() }

// The mark that opens a log belongs to the file, and not to line 1. So although `without_strays`
// would drop UTF-8's, it goes here, where that also keeps it from being quoted or matched by
// --boot. UTF-16's marks are only dropped here. Without that and its NULs, such a log reads as
// ASCII.
fn without_opening_mark(first_line: [u8]) -> [u8] {
  if first_line.be16(0) is some(0xfeff | 0xfffe) { return first_line[2..] }
  first_line.strip_prefix(byte_order_mark) else first_line
}

// The size of the NUL, byte-order mark or escape code that these bytes end with, or else 0.
fn stray_size(bytes: [u8]) -> Size {
  last = bytes.last() else return 0
  if last == 0 { return 1 }
  if bytes.ends_with(byte_order_mark) { return byte_order_mark.size }
  if not last.is_letter() { return 0 }

  var start = bytes.size - 1
  while start > 0 and bytes[start - 1] is '0'..='9' | ';' { start -= 1 }
  if bytes[..start].ends_with([escape, '[']) { bytes.size - start + 2 } else { 0 }
}

// Serial captures are littered with NULs, byte-order marks and escape codes. Each is dropped as it
// ends, so one that another interrupted is dropped too.
pub fn without_strays(line: [u8]) -> List<u8> {
  claim if is_plain(line) { result == line }

  var kept = List<u8>()
  kept.reserve(line.size)
  for byte in line {
    kept.push(byte)
    kept.truncate(kept.size - stray_size(kept))
  }

  kept
}

// A quick test that spares most lines from being copied by `without_strays`.
fn is_plain(line: [u8]) -> Bool {
  not line.has(0) and not line.has(escape) and not line.has(byte_order_mark[0])
}
