// Replays a log a line at a time. Only the lines that may be cited are kept.
import ./arrows { Arrows, Sighting }
import ./audit { Audit }
import ./held { Citation, Held, Lock, Take, Task }
import ./history { Entry, holding, is_held_set }
import ./log { Event }

// Numbers each name as it first appears.
pub type Names { known: Set<List<u8>> = Set() }

spec fn Names.numbers(self, name: [u8], number: Int) -> Bool {
  0 <= number < @known.size and @known.key_at(number) == name
}

spec fn Names.extends(self, earlier: Names) -> Bool {
  every number in 0..earlier.known.size { @numbers(earlier.known.key_at(number), number) }
}

fn Names.number(edit self, name: [u8]) -> Size {
  claim @numbers(name, result) and @extends(old self)

  if @known.position(name) is some(at) { return at }
  @known.add(name)
  @known.size - 1
}

pub fn Names.count(self) -> Size { @known.size }
pub fn Names.name(self, number: Size) -> Text { @known.key_at(number).utf8_lossy() }

// How many lines there were of some kind, and the first of them.
pub data Tally { count: Int = 0, first: Citation? = none }

fn Tally.add(edit self, number: Int, line: [u8]) {
  @count += 1
  if @first is none { @first = cite(number, line) }
}

// `events` has all of the log's events so far.
pub type Trace {
  pub readonly locks: Names = Names {},
  pub readonly tasks: Names = Names {},
  pub readonly arrows: Arrows = Arrows.new(),
  pub readonly audit: Audit = Audit.new(),
  pub readonly skipped: Tally = Tally {},
  pub readonly unheld_releases: Tally = Tally {},
  pub readonly line_count: Int = 0,
  pub readonly event_count: Int = 0,
  pub readonly events: ProofOnly<List<Entry>> = proof_only([]),
  held_by_task: Map<Task, Frozen<Held>> = Map(),
  recursive: Set<List<u8>>,
}
  // Each task's held set is exactly what its own takes and releases have left it.
  claim every task: Task {
    if @held_by_task.get(task) is some(held) {
      is_held_set(held.value, @events, task)
    } else {
      every lock: Lock { holding(@events, task, lock) is none }
    }
  }

// `recursive` names the locks that their holder may take again.
pub fn Trace.new(recursive: [Text]) -> Trace {
  Trace { recursive: Set.of(recursive.map(name => copy name.bytes)) }
}

fn cite(number: Int, line: [u8]) -> Citation { Citation { number, text: line.trim().utf8_lossy() } }

// Whether the events are `earlier`, followed by this one from the latest line.
spec fn Trace.has_added(self, earlier: [Entry], event: Event, line: [u8]) -> Bool {
  @events.last() is some(entry)
    and @events == earlier + [entry]
    and @tasks.numbers(event.task, entry.task)
    and @locks.numbers(event.lock, entry.lock)
    and entry.action == event.action
    and entry.is_recursive == @recursive.has(event.lock)
    and entry.number == @line_count
    and entry.line == line
}

pub fn Trace.add_line(edit self, line: [u8]) {
  // Every line is counted, and becomes an event just if it's parsed as one. Names keep their
  // numbers.
  claim @line_count == old @line_count + 1
  claim if log.parse(line) is :event(event) {
    @has_added(old @events, event, line)
  } else {
    @events == old @events
  }

  claim @tasks.extends(old @tasks) and @locks.extends(old @locks)

  // A line that's neither an event nor a comment is counted as skipped.
  claim @skipped.count == old @skipped.count + Int(log.parse(line) is :other)

  @line_count += 1
  match log.parse(line) {
    :event(event) => @add_event(event, line)
    :other => @skipped.add(@line_count, line)
    :comment => {}
  }
}

fn Trace.add_event(edit self, event: Event, line: [u8]) {
  claim @has_added(old @events, event, line)
  claim @tasks.extends(old @tasks) and @locks.extends(old @locks)
  claim @line_count == old @line_count and @skipped.count == old @skipped.count

  @event_count += 1
  task = @tasks.number(event.task)
  lock = @locks.number(event.lock)
  spec is_recursive = @recursive.has(event.lock)
  spec entry = Entry { task, action: event.action, lock, is_recursive, number: @line_count, line }
  @events = proof_only(@events + [entry])

  @audit.goes_on(task)
  edit held = @held_by_task.get_or_insert_by(task, () => Frozen.of(Held.new()))

  match event.action {
    :acquire(mode, can_wait) => {
      taken = Frozen.of(Take { task, lock, mode, line: cite(@line_count, line) })
      is_reentry = held.has_in_mode(lock, mode) and @recursive.has(event.lock)
      if not is_reentry {
        if can_wait { @arrows.record(Sighting { taken, held }) }
        if held.has(lock) { @audit.retakes(taken.value) } else { @audit.takes(taken, can_wait) }
      }

      held.edit_value(locks => locks.add(taken))
    }
    :release => {
      if not held.edit_value(locks => locks.release(lock)) {
        @unheld_releases.add(@line_count, line)
        @audit.releases_unheld(lock, cite(@line_count, line))
      } else if not held.has(lock) {
        @audit.lets_go(task, lock)
      }
    }
  }
}
