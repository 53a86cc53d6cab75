// All that was learned from a log, and the sentences that the report and the picture share.
import ./arrows { Arrow, Ends, Sighting }
import ./cycles { Length, has_circle }
import ./findings { Circle, Findings, is_dangerous, is_short_circle }
import ./hidden { Hidden }
import ./locks { Group, Lock, Node }
import ./quoting { Exhibit }
import ./ranking { Ranking }
import ./trace { Trace }
import ./verdict

pub data Study { trace: Trace, findings: Findings, hidden: Hidden, ranking: Ranking }

// `hide` names the groups to leave out. Their circles are still found, since they're no less real.
pub fn Study.new(
  take replayed: Trace,
  max_length: Length,
  max_enlarged: Size,
  hide: [List<u8>] = [],
) -> Study {
  // Just what's named is hidden, and that changes nothing that an arrow cites or counts.
  claim identical(result.hidden, Hidden.new(result.trace.locks, hide))
  claim identical(result.trace, old replayed)

  // Whatever is hidden, every short circle is counted, and nobody is told that there's no danger
  // while one is unprotected.
  claim every circle: List<Ends> {
    if is_short_circle(result.trace, max_length, circle) {
      has_circle(result.findings.counted, circle)
        and (result.findings.dangerous_count > 0 or not is_dangerous(result.trace, circle))
    }
  }

  claim result.findings.tallies(result.trace, result.findings.counted)

  // Only the arrows that are left decide the ranks, and only a circle of them lets one point up.
  claim result.ranking.honors_only(result.shown_arrows())
  claim result.ranking.agrees_with(result.trace.locks, result.shown_arrows())

  hidden = Hidden.new(replayed.locks, hide)
  Study {
    findings: findings.find(replayed, max_length, max_enlarged),
    ranking: ranking.rank(replayed.locks, replayed.arrows, hidden.shown_arrows(replayed.arrows)),
    hidden,
    trace: replayed,
  }
}

pub fn Study.name(self, node: Node) -> Text { @trace.locks.name(node) }

pub fn Study.group(self, node: Node) -> Group { @trace.locks.groups[node] }

pub fn Study.arrow(self, ends: Ends) -> read Arrow { @trace.arrows.by_ends[ends] }

pub fn Study.shown_arrows(self) -> List<Ends> { @hidden.shown_arrows(@trace.arrows) }

// The groups that have an arrow left, and those that have none. A hidden one is in neither list.
pub fn Study.nested_and_lone(self) -> (List<Group>, List<Group>) {
  var nested = Set<Group>()
  for (from, to) in @shown_arrows() { nested.extend([@group(from), @group(to)]) }
  groups = List
    .filled_by(@trace.locks.node_count(), node => Node(node))
    .filter(node => not @trace.locks.is_in_class(node) and not @hidden.has(node))
  (groups.filter(group => nested.has(group)), groups.filter(group => not nested.has(group)))
}

pub fn counted(count: Int, noun: Str) -> Text {
  "{count.with_commas()} {noun}{if count == 1 { "" } else { "s" }}"
}

pub fn Study.headline(self) -> Text {
  dangerous = counted(@findings.dangerous_count, "dangerous circle")
  scope = if @findings.longer is :no {
    ""
  } else {
    " of up to {counted(@findings.max_length, "lock")}"
  }

  "{dangerous}{scope}, {@findings.protected_count.with_commas()} protected"
}

pub fn Study.totals(self) -> Text {
  var parts: List<Text> = [
    counted(@trace.event_count, "event"),
    counted(@trace.tasks.count(), "task"),
    counted(@trace.locks.count(), "lock"),
    counted(@trace.arrows.by_ends.size, "arrow"),
  ]

  if not @trace.boot_texts.is_empty() { parts.push(counted(@trace.boot_count(), "boot")) }
  parts.join(", ")
}

// The line that goes under the totals, if any classes were given.
pub fn Study.classes(self) -> Text? {
  if @trace.locks.prefixes.is_empty() { return none }
  sizes = @trace.locks.classes().map(((name, size)) => "{name} ({counted(size, "lock")})")
  "Classes: {sizes.join(", ")}"
}

// The line that goes under those, if any names were given to --hide.
pub fn Study.hidden_counts(self) -> Text? {
  counts = @hidden.counts(@trace.locks, @trace.arrows)
  if counts.is_empty() { return none }
  "Hidden: {counts.map(((name, count)) => "{name} ({counted(count, "arrow")})").join(", ")}"
}

// Each way in which the findings may be incomplete.
pub fn Study.caveats(self) -> List<Text> {
  var notes = List<Text>()
  if not @trace.boot_texts.is_empty() and not @trace.has_rebooted {
    notes.push("No line has the --boot text, so the log is read as one boot.")
  }

  longer = "circles of more than {counted(@findings.max_length, "lock")}"
  match @findings.longer {
    :no => {}
    :maybe => notes.push("There may be {longer}. Raise --max-length to look for them.")
    :yes => notes.push("There are {longer}. Raise --max-length to see them.")
  }

  left_out = @findings.dangerous_count + @findings.protected_count - @findings.worst.size
  if left_out > 0 {
    notes.push("Counted but not shown: {counted(left_out, "circle")}. Raise --enlarge to see more.")
  }

  if @trace.skipped.first is some(line) {
    count = counted(@trace.skipped.count, "line")
    notes.push("Skipped {count} with no lock event, starting at line {line.number}.")
  }

  if @trace.cut_line is some(number) {
    notes.push("Line {number} has no line end, so it may have been cut short.")
  }

  if @trace.unheld_releases.first is some(line) {
    count = counted(@trace.unheld_releases.count, "release")
    notes.push("Ignored {count} of a lock that wasn't held, starting at line {line.number}.")
  }

  for lock, doubt in @trace.audit.doubts {
    notes.push("{@name(lock)} isn't trusted to protect a circle: {doubt.explanation()}.")
  }

  notes
}

// Such as "a → b → a".
pub fn Study.route(self, circle: Circle) -> Text {
  "{circle.arrows.map(ends => @name(ends.0)).join(" → ")} → {@name(circle.arrows[0].0)}"
}

// What to say of a take of a lock that its task already held.
fn Study.advice(self, retake: Sighting) -> Text {
  trouble = "A task asked for a lock that it already held"
  if not retake.held.has_in_mode(retake.taken.lock, retake.taken.mode) {
    "{trouble} in the other mode. --recursive doesn't excuse that."
  } else {
    "{trouble}. If that's allowed, use --recursive."
  }
}

// Why the circle got its verdict.
pub fn Study.reasons(self, circle: Circle) -> List<Text> {
  var reasons = List<Text>()
  if circle.protector is some(lock) {
    reasons.push("{@name(lock)} was held exclusively in every occurrence of every arrow.")
  } else if circle.arrows.size == 1 {
    reasons.push(@advice(@arrow(circle.arrows[0]).first()))
  } else {
    reasons.push("No one exclusive lock is known to cover every occurrence of these arrows.")
  }

  for lock in quoting.near_misses(self, circle) {
    lines = circle.arrows.filter_map(
      ends => verdict.first_without(@trace.arrows, ends, lock)?.taken.line.number
    )
    reasons.push(
      if lines.min() is some(number) {
        "{@name(lock)} covers some, but wasn't held exclusively at line {number}."
      } else if @trace.audit.doubts.get(lock) is some(doubt) {
        "{@name(lock)} seems to, but {doubt.explanation()}."
      } else {
        "{@name(lock)} seems to, but it's in the class {@name(@group(lock))}."
      }
    )
  }

  if circle.is_detour {
    reasons.push("A shorter circle runs through some of the same locks.")
  }

  reasons
}

pub fn Study.caption(self, ends: Ends, exhibit: Exhibit) -> Text {
  if exhibit.without.is_empty() {
    "seen {counted(@arrow(ends).count, "time")}, first in task {exhibit.task}"
  } else {
    "without {exhibit.without.map(lock => @name(lock)).join(" or ")}, in task {exhibit.task}"
  }
}
