// Replays a log a line at a time. Only the lines that may be cited are kept.
import ./arrows { Arrows, Ends, Sighting }
import ./audit { Audit }
import ./capture { CapturedLine }
import ./held { Citation, Held, Take, Task }
import ./history {
  Boot, Entry, Turn, holding, holds_in_mode, is_ever_doubtful, is_held_set, is_occurrence,
  is_sighting_of,
}
import ./locks { Lock, Locks }
import ./log { Event }

// Numbers each task as the log first names it.
pub type Tasks { known: Set<List<u8>> = Set() }

spec fn Tasks.numbers(self, name: [u8], task: Int) -> Bool {
  0 <= task < @known.size and @known.key_at(task) == name
}

spec fn Tasks.extends(self, earlier: Tasks) -> Bool {
  every task in 0..earlier.known.size { @numbers(earlier.known.key_at(task), task) }
}

fn Tasks.number(edit self, name: [u8]) -> Task {
  claim @numbers(name, result) and @extends(old self)

  if @known.position(name) is some(at) { return at }
  @known.add(name)
  @known.size - 1
}

pub fn Tasks.count(self) -> Size { @known.size }
pub fn Tasks.name(self, task: Task) -> Text { @known.key_at(task).utf8_lossy() }

// How many lines there were of some kind, and the first of them.
pub data Tally { count: Int = 0, first: Citation? = none }

fn Tally.add(edit self, number: Int, line: [u8]) {
  @count += 1
  if @first is none { @first = cite(number, line) }
}

// `events` has the latest boot's events so far, and `past` has those of each boot before it.
pub type Trace {
  pub readonly locks: Locks,
  pub readonly tasks: Tasks = Tasks {},
  pub readonly arrows: Arrows = Arrows.new(),
  pub readonly audit: Audit = Audit.new(),
  pub readonly skipped: Tally = Tally {},
  pub readonly unheld_releases: Tally = Tally {},
  pub readonly cut_line: Int? = none,
  pub readonly line_count: Int = 0,
  pub readonly event_count: Int = 0,
  pub readonly events: ProofOnly<List<Entry>> = proof_only([]),
  pub readonly past: ProofOnly<List<Boot>> = proof_only([]),
  pub readonly boot_texts: List<List<u8>>,
  pub readonly has_rebooted: Bool = false,
  past_boot_count: Int = 0,
  held_by_task: Map<Task, Frozen<Held>> = Map(),  // It has each task with an event in this boot.
  recursive: Set<List<u8>>,
}
  // Each task's held set is exactly what its own takes and releases in this boot have left it.
  claim every task: Task {
    if @held_by_task.get(task) is some(held) {
      is_held_set(held.value, @events, task)
    } else {
      every lock: Lock { holding(@events, task, lock) is none }
    }
  }

  // Every take that can wait is recorded, with its own line and its own task's held set.
  claim history.are_sightings_of(@arrows.seen, @past, @events)

  // A lock is in the same class throughout the log.
  claim history.are_grouped(@events, @locks)
    and every events in @past { history.are_grouped(events, @locks) }

  // A lock is doubted just if some boot gives a reason to doubt it.
  claim @audit.matches(@events)
  claim every lock: Lock { @audit.inherited.has(lock) == is_ever_doubtful(@past, lock) }

  // Only the boots that have an event are counted.
  claim @past_boot_count == @past.count(events => not events.is_empty())
  claim @held_by_task.is_empty() == @events.is_empty()
  claim @has_rebooted == not @past.is_empty()

pub spec fn Trace.boots(self) -> [Boot] { @past + [@events] }

// `recursive` names the locks that their holder may take again, or their classes. A line that
// contains any of `boot_texts` marks a new boot. Each prefix makes a class.
pub fn Trace.new(
  recursive: [List<u8>],
  take boot_texts: List<List<u8>> = [],
  take prefixes: List<List<u8>> = [],
) -> Trace {
  claim result.events.is_empty() and result.line_count == 0 and result.skipped.count == 0
  claim result.past.is_empty() and result.boot_texts == boot_texts
  claim result.locks.prefixes == prefixes
  claim every name: List<u8> { result.recursive.has(name) == recursive.has(name) }

  Trace { locks: Locks.new(prefixes), recursive: Set.of(recursive), boot_texts }
}

fn cite(number: Int, line: [u8]) -> Citation { Citation { number, text: line.trim().utf8_lossy() } }

// Whether the events are `earlier`, followed by this one from the latest line.
spec fn Trace.has_added(self, earlier: [Entry], event: Event, line: [u8]) -> Bool {
  @events.last() is some(entry)
    and @events == earlier + [entry]
    and @tasks.numbers(event.task, entry.task)
    and @locks.numbers(event.lock, entry.lock)
    and @locks.groups.get(entry.lock) == entry.group
    and entry.action == event.action
    and entry.is_recursive
      == (@recursive.has(event.lock) or @recursive.has(@locks.group_name(entry.lock)))
    and entry.number == @line_count
    and entry.line == line
}

pub fn Trace.add_line(edit self, line: CapturedLine) {
  spec is_mark = any text in old @boot_texts { line.text.contains(text) }
  spec parsed = log.parse(capture.without_strays(line.text))

  // Every line is counted. A mark ends the boot, and any other line becomes an event just if it's
  // parsed as one without its stray bytes. Names keep their numbers.
  claim @line_count == old @line_count + 1
  claim if is_mark {
    @past == (old self).boots() and @events.is_empty()
  } else if parsed is :event(event) {
    @past == old @past and @has_added(old @events, event, line.text)
  } else {
    @past == old @past and @events == old @events
  }

  claim @tasks.extends(old @tasks) and @locks.extends(old @locks)
  claim identical(@recursive, old @recursive) and @boot_texts == old @boot_texts

  // A line that's neither an event nor a comment is counted as skipped.
  claim @skipped.count
    == old @skipped.count + Int(parsed is :other or (is_mark and parsed is :event(_)))

  @line_count += 1
  if line.is_cut() { @cut_line = @line_count }
  is_new_boot = @boot_texts.any(text => line.text.contains(text))
  if is_new_boot { @reboot() }
  match log.parse(line.legible()) {
    // A freeze may cut an event short, and leave the next boot's banner on the same line.
    :event(event) if not is_new_boot => @add_event(event, line.text)
    :event(_) | :other => @skipped.add(@line_count, line.text)
    :comment => {}
  }
}

fn Trace.reboot(edit self) {
  claim @past == (old self).boots() and @events.is_empty()

  @past_boot_count = @boot_count()
  @has_rebooted = true
  @past = proof_only(@past + [@events])
  @events = proof_only([])
  @held_by_task = Map()
  @audit.reboot()
}

// How many boots have an event.
pub fn Trace.boot_count(self) -> Int {
  claim result == @boots().count(events => not events.is_empty())

  @past_boot_count + Int(not @held_by_task.is_empty())
}

fn Trace.add_event(edit self, event: Event, line: [u8]) {
  claim @has_added(old @events, event, line)
  claim @tasks.extends(old @tasks) and @locks.extends(old @locks)
  claim @line_count == old @line_count and @skipped.count == old @skipped.count

  @event_count += 1
  task = @tasks.number(event.task)
  lock = @locks.number(event.lock)
  group = @locks.groups[lock]
  spec is_recursive = @recursive.has(event.lock) or @recursive.has(@locks.group_name(lock))
  spec entry = Entry {
    task,
    action: event.action,
    lock,
    group,
    is_recursive,
    number: @line_count,
    line,
  }

  turn: ProofOnly<Turn> = proof_only(Turn { earlier: @events, event: entry })
  @events = proof_only(@events + [entry])

  @audit.goes_on(task, turn)
  proof audit.keeps_holding(@audit, turn)
  edit held = @held_by_task.get_or_insert_by(task, () => Frozen.of(Held.new()))

  match event.action {
    :acquire(mode, can_wait) => {
      taken = Frozen.of(Take { task, lock, group, mode, line: cite(@line_count, line) })
      is_reentry = held.has_in_mode(lock, mode)
        and (@recursive.has(event.lock) or @recursive.has(@locks.group_name(lock)))
      if not is_reentry {
        if can_wait { @arrows.record(Sighting { taken, held }) }
        if held.has(lock) {
          @audit.retakes(taken.value, turn)
        } else {
          @audit.takes(taken, can_wait, turn)
        }
      }

      held.edit_value(locks => locks.add(taken))
    }
    :release => {
      if not held.edit_value(locks => locks.release(lock)) {
        @unheld_releases.add(@line_count, line)
        @audit.releases_unheld(lock, cite(@line_count, line), turn)
      } else if not held.has(lock) {
        @audit.lets_go(task, lock, turn)
      }
    }
  }
}

// Whatever an arrow cites is a real line, where a task took a lock of its second end while it held
// a lock of the first, and it took both in one boot.
pub proof fn arrows_cite_real_lines(trace: Trace, ends: Ends) {
  require trace.arrows.by_ends.has(ends)
  claim every witness in trace.arrows.by_ends[ends].witnesses {
    any events in trace.boots() {
      any at, event in events {
        is_occurrence(events[..at], event, ends) and is_sighting_of(witness, events[..at], event)
      }
    }
  }

  prove every index, sighting in trace.arrows.seen {
    any events in trace.boots() { history.has_take(events, sighting) }
  } by {
    history.sighting_has_take(trace.arrows.seen, trace.past, trace.events, index)
  }

  prove every witness in trace.arrows.by_ends[ends].witnesses {
    every events in trace.boots() {
      every at, event in events {
        if is_sighting_of(witness, events[..at], event) { is_occurrence(events[..at], event, ends) }
      }
    }
  } by {
    history.sighting_shows_occurrence(witness, events[..at], event, ends)
  }
}

// Each occurrence in each boot has its arrow, and its task held all of that arrow's guards.
pub proof fn no_occurrence_is_missed(trace: Trace, ends: Ends, boot: Int, at: Int) {
  require 0 <= boot < trace.boots().size

  spec events = trace.boots()[boot]

  require 0 <= at < events.size, is_occurrence(events[..at], events[at], ends)

  claim trace.arrows.by_ends.get(ends) is some(arrow) and every guard: Lock {
    if arrow.has_guard(guard) {
      holds_in_mode(events[..at], events[at].task, guard, :exclusive)
    }
  }

  history.take_has_sighting(trace.arrows.seen, trace.past, trace.events, boot, at)
}
