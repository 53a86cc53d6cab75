// Short ways to write logs in tests.
import ./capture { CapturedLine }
import ./cycles { Length }
import ./model { Boots, Classes, Hide, Recursive }
import ./study { Study }
import ./trace { Trace }

pub fn bytes_of(names: [Text]) -> List<List<u8>> { names.map(name => copy name.bytes) }

// Replays a log whose lines are separated by "; ".
pub fn replay(
  lines: Str,
  recursive: [Text] = [],
  boot: [Text] = [],
  classes: [Text] = [],
) -> Trace {
  var result = Trace.new(bytes_of(recursive), bytes_of(boot), bytes_of(classes))
  for at, line in lines.split_text("; ").list() {
    result.add_line(CapturedLine.new("{line}\n", is_first: at == 0))
  }

  result
}

// Studies such a log, with the command's defaults.
pub fn study_of(
  lines: Str,
  classes: [Text] = [],
  hide: [Text] = [],
  max_length: Length = 4,
  max_enlarged: Size = 100,
) -> Study {
  Study.new(replay(lines, classes: classes), max_length, max_enlarged, bytes_of(hide))
}

// Replays one of the model's logs. A single boot is read without --boot, and a log that has
// no classes without --class.
pub fn replay_boots(
  boots: Boots,
  recursive: Recursive,
  classes: Classes = model.no_classes,
) -> Trace {
  boot: List<Text> = if boots.size == 1 { [] } else { copy model.boot_texts }
  prefixes: List<Text> = if classes == model.no_classes { [] } else { copy model.prefixes }
  names = recursive.map(end => model.name_of(classes, end))
  replay(model.lines_of(boots, classes).join("; "), names, boot, prefixes)
}

pub fn names_to_hide(hide: Hide, classes: Classes) -> List<List<u8>> {
  bytes_of(hide.map(end => model.name_of(classes, end)))
}

// Each path, such as "g a b", is a task of its own that takes those locks and then releases them.
pub fn nested(paths: [Str]) -> Text {
  var lines = List<Text>()
  for at, path in paths {
    for lock in path.words() { lines.push("t{at} take {lock}") }
    for lock in path.words() { lines.push("t{at} release {lock}") }
  }

  lines.join("; ")
}
