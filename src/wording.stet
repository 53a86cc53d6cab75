// The sentences that the report and the picture share.
import printf
import ./arrows { Arrow, Ends, Sighting }
import ./audit { Doubt }
import ./findings { Circle }
import ./held { Citation }
import ./quoting { Exhibit }
import ./study { Study }

// A log's control characters mustn't reach a terminal, or break the picture.
pub fn printable(text: Str) -> Text {
  spaced = if text.has('\t') { text.replace("\t", " ")[..] } else { text }
  printf.replace_control_chars(spaced)
}

pub fn counted(count: Int, noun: Str) -> Text {
  "{count.with_commas()} {noun}{if count == 1 { "" } else { "s" }}"
}

pub fn headline(study: Study) -> Text {
  dangerous = counted(study.findings.dangerous_count, "dangerous circle")
  scope = if study.findings.longer is :no {
    ""
  } else {
    " of up to {counted(study.findings.max_length, "lock")}"
  }

  "{dangerous}{scope}, {study.findings.protected_count.with_commas()} protected"
}

fn totals(study: Study) -> Text {
  var parts: List<Text> = [
    counted(study.trace.event_count, "event"),
    counted(study.trace.tasks.count(), "task"),
    counted(study.trace.locks.count(), "lock"),
    counted(study.trace.arrows.by_ends.size, "arrow"),
  ]

  if not study.trace.boot_texts.is_empty() { parts.push(counted(study.trace.boot_count(), "boot")) }
  parts.join(", ")
}

fn classes(study: Study) -> Text? {
  if study.trace.locks.prefixes.is_empty() { return none }
  sizes = study.trace.locks.classes().map(((name, size)) => "{name} ({counted(size, "lock")})")
  "Classes: {sizes.join(", ")}"
}

fn hidden_counts(study: Study) -> Text? {
  counts = study.hidden.counts(study.trace.locks, study.trace.arrows)
  if counts.is_empty() { return none }
  "Hidden: {counts.map(((name, count)) => "{name} ({counted(count, "arrow")})").join(", ")}"
}

// The lines that go under the headline: the totals, then any classes, then anything that's hidden.
pub fn summary(study: Study) -> List<Text> {
  var lines: List<Text> = [totals(study)]
  if classes(study) is some(line) { lines.push(line) }
  if hidden_counts(study) is some(line) { lines.push(line) }
  lines
}

fn explanation(doubt: Doubt) -> Text {
  match doubt.reason {
    :overlap(other) => "two tasks held it at once, by lines {other} and {doubt.line.number}"
    :retaken => "its holder took it again on line {doubt.line.number}"
    :stray_release => "a task that didn't hold it released it on line {doubt.line.number}"
  }
}

// Each way in which the findings may be incomplete.
pub fn caveats(study: Study) -> List<Text> {
  var notes = List<Text>()
  if not study.trace.boot_texts.is_empty() and not study.trace.has_rebooted {
    notes.push("No line has the --boot text, so the log is read as one boot.")
  }

  longer = "circles of more than {counted(study.findings.max_length, "lock")}"
  match study.findings.longer {
    :no => {}
    :maybe => notes.push("There may be {longer}. Raise --max-length to look for them.")
    :yes => notes.push("There are {longer}. Raise --max-length to see them.")
  }

  left_out =
    study.findings.dangerous_count + study.findings.protected_count - study.findings.worst.size
  if left_out > 0 {
    notes.push("Counted but not shown: {counted(left_out, "circle")}. Raise --enlarge to see more.")
  }

  if study.trace.skipped.first is some(line) {
    count = counted(study.trace.skipped.count, "line")
    notes.push("Skipped {count} with no lock event, starting at line {line.number}.")
  }

  if study.trace.cut_line is some(number) {
    notes.push("Line {number} has no line end, so it may have been cut short.")
  }

  if study.trace.unheld_releases.first is some(line) {
    count = counted(study.trace.unheld_releases.count, "release")
    notes.push("Ignored {count} of a lock that wasn't held, starting at line {line.number}.")
  }

  for lock, doubt in study.trace.audit.doubts {
    notes.push("{study.name(lock)} isn't trusted to protect a circle: {explanation(doubt)}.")
  }

  notes
}

// Such as "a → b".
pub fn arrow_name(study: Study, ends: Ends) -> Text {
  "{study.name(ends.0)} → {study.name(ends.1)}"
}

pub fn times_seen(arrow: Arrow) -> Text { "seen {counted(arrow.count, "time")}" }

pub fn numbered(line: Citation) -> Text { "{line.number}: {line.text}" }

// Such as "a → b → a".
pub fn route(study: Study, circle: Circle) -> Text {
  "{circle.arrows.map(ends => study.name(ends.0)).join(" → ")} → {study.name(circle.arrows[0].0)}"
}

// What to say of a take of a lock that its task already held.
fn advice(retake: Sighting) -> Text {
  trouble = "A task asked for a lock that it already held"
  if not retake.held.has_in_mode(retake.taken.lock, retake.taken.mode) {
    "{trouble} in the other mode. --recursive doesn't excuse that."
  } else {
    "{trouble}. If that's allowed, use --recursive."
  }
}

// Why the circle got its verdict.
pub fn reasons(study: Study, circle: Circle) -> List<Text> {
  var sentences = List<Text>()
  if circle.protector is some(lock) {
    sentences.push("{study.name(lock)} was held exclusively in every occurrence of every arrow.")
  } else if circle.arrows.size == 1 {
    sentences.push(advice(study.arrow(circle.arrows[0]).first()))
  } else {
    sentences.push("No one exclusive lock is known to cover every occurrence of these arrows.")
  }

  for lock in quoting.near_misses(study, circle) {
    lines = circle.arrows.filter_map(ends => quoting.first_line_without(study, ends, lock))
    sentences.push(
      if lines.min() is some(number) {
        "{study.name(lock)} covers some, but wasn't held exclusively at line {number}."
      } else if study.trace.audit.doubts.get(lock) is some(doubt) {
        "{study.name(lock)} seems to, but {explanation(doubt)}."
      } else {
        "{study.name(lock)} seems to, but it's in the class {study.name(study.group(lock))}."
      }
    )
  }

  if circle.is_detour {
    sentences.push("A shorter circle runs through some of the same locks.")
  }

  sentences
}

// What goes above the quoted lines of one of an arrow's occurrences.
pub fn caption(study: Study, ends: Ends, exhibit: Exhibit) -> Text {
  arrow = arrow_name(study, ends)
  if exhibit.without.is_empty() {
    "{arrow}, {times_seen(study.arrow(ends))}, first in task {exhibit.task}"
  } else {
    lacking = exhibit.without.map(lock => study.name(lock)).join(" or ")
    "{arrow}, without {lacking}, in task {exhibit.task}"
  }
}
