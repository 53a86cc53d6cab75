// Replays a log a line at a time. Only the lines that may be cited are kept.
import ./arrows { Arrows, Sighting }
import ./audit { Audit }
import ./held { Citation, Held, Lock, Take, Task }
import ./log { Event }

// Numbers each name as it first appears.
pub type Names { known: Set<List<u8>> = Set() }

fn Names.number(edit self, name: [u8]) -> Size {
  if @known.position(name) is some(at) { return at }
  @known.add(name)
  @known.size - 1
}

pub fn Names.count(self) -> Size { @known.size }
pub fn Names.name(self, number: Size) -> Text { @known.key_at(number).utf8_lossy() }

// How many lines there were of some kind, and the first of them.
pub data Tally { count: Int = 0, first: Citation? = none }

fn Tally.add(edit self, number: Int, line: [u8]) {
  @count += 1
  if @first is none { @first = cite(number, line) }
}

pub type Trace {
  pub readonly locks: Names = Names {},
  pub readonly tasks: Names = Names {},
  pub readonly arrows: Arrows = Arrows.new(),
  pub readonly audit: Audit = Audit.new(),
  pub readonly skipped: Tally = Tally {},
  pub readonly unheld_releases: Tally = Tally {},
  pub readonly line_count: Int = 0,
  pub readonly event_count: Int = 0,
  held_by_task: Map<Task, Frozen<Held>> = Map(),
  recursive: Set<List<u8>>,
}

// `recursive` names the locks that their holder may take again.
pub fn Trace.new(recursive: [Text]) -> Trace {
  Trace { recursive: Set.of(recursive.map(name => copy name.bytes)) }
}

fn cite(number: Int, line: [u8]) -> Citation { Citation { number, text: line.trim().utf8_lossy() } }

pub fn Trace.add_line(edit self, line: [u8]) {
  @line_count += 1
  match log.parse(line) {
    :event(event) => @add_event(event, line)
    :other => @skipped.add(@line_count, line)
    :comment => {}
  }
}

fn Trace.add_event(edit self, event: Event, line: [u8]) {
  @event_count += 1
  task = @tasks.number(event.task)
  lock = @locks.number(event.lock)
  @audit.goes_on(task)
  edit held = @held_by_task.get_or_insert_by(task, () => Frozen.of(Held.new()))

  match event.action {
    :acquire(mode, can_wait) => {
      taken = Frozen.of(Take { task, lock, mode, line: cite(@line_count, line) })
      is_reentry = held.has_in_mode(lock, mode) and @recursive.has(event.lock)
      if not is_reentry {
        if can_wait { @arrows.record(Sighting { taken, held }) }
        if held.has(lock) { @audit.retakes(taken.value) } else { @audit.takes(taken, can_wait) }
      }

      held.edit_value(locks => locks.add(taken))
    }
    :release => {
      if not held.edit_value(locks => locks.release(lock)) {
        @unheld_releases.add(@line_count, line)
        @audit.releases_unheld(lock, cite(@line_count, line))
      } else if not held.has(lock) {
        @audit.lets_go(task, lock)
      }
    }
  }
}
