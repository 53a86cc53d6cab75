// Short ways to write logs in tests.
import ./trace { Trace }

// Replays a log whose lines are separated by "; ".
pub fn replay(lines: Str, recursive: [Text] = [], boot: Str? = none) -> Trace {
  var result = Trace.new(recursive.map(name => copy name.bytes), boot.map(text => copy text.bytes))
  for line in lines.split_text("; ") { result.add_line(line) }
  result
}

// Each path, such as "g a b", is a task of its own that takes those locks and then releases them.
pub fn nested(paths: [Str]) -> Text {
  var lines = List<Text>()
  for at, path in paths {
    for lock in path.words() { lines.push("t{at} take {lock}") }
    for lock in path.words() { lines.push("t{at} release {lock}") }
  }

  lines.join("; ")
}
