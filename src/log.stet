// The log's format. An event is a line such as `[ 12.5] shell take inode fs.c:80`: any number of
// bracketed prefixes, then a task, a verb and a lock, and then whatever the author likes.

pub type Mode = exclusive | shared

// A take that can't wait is a try-lock that succeeded.
pub type Action = acquire(mode: Mode, can_wait: Bool) | release

// Names are bytes, so that two names that aren't UTF-8 are never mistaken for each other.
pub data Event { task: [u8], action: Action, lock: [u8] }

pub type Line =
  | event(Event)
  | comment  // Blank lines count as comments.
  | other    // The kernel's other messages, or an event that was garbled or cut short.

table action_of(verb: Str) -> Action? {
  "take"                        => :acquire(:exclusive, true)
  "take-shared"                 => :acquire(:shared, true)
  "try-take"                    => :acquire(:exclusive, false)
  "try-take-shared"             => :acquire(:shared, false)
  "release" or "release-shared" => :release
  else                          => none
}

fn without_prefixes(line: [u8]) -> [u8] {
  var rest = line.trim_start()
  while rest.starts_with("[") and rest.find(']') is some(end) {
    rest = rest[end + 1..].trim_start()
  }

  rest
}

fn parse_event(line: [u8]) -> Event? {
  var words = without_prefixes(line).words()
  task = try words.next()
  verb = try words.next()
  lock = try words.next()
  Event { task, action: try action_of(try verb.utf8()), lock }
}

pub fn parse(line: [u8]) -> Line {
  text = line.trim()

  // A CR in the middle may end a line, so more events could pass for trailing words or a comment.
  if text.has('\r') { return :other }
  if text.is_empty() or text.starts_with("#") { return :comment }
  if parse_event(line) is some(event) { :event(event) } else { :other }
}
