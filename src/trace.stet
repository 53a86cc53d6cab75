// Replays a log a line at a time. Only the lines that may be cited are kept.
import ./arrows { Arrows, Sighting }
import ./held { Citation, Held, Lock, Take, Task }
import ./log { Mode }

// Numbers each name as it first appears.
pub type Names { known: Set<List<u8>> = Set() }

fn Names.number(edit self, name: [u8]) -> Size {
  if @known.position(name) is some(at) { return at }
  @known.add(name)
  @known.size - 1
}

pub fn Names.count(self) -> Size { @known.size }
pub fn Names.name(self, number: Size) -> Text { @known.key_at(number).utf8_lossy() }

pub type Trace {
  pub readonly locks: Names = Names {},
  pub readonly tasks: Names = Names {},
  pub readonly arrows: Arrows = Arrows.new(),
  pub readonly line_count: Int = 0,
  pub readonly event_count: Int = 0,
  held_by_task: Map<Task, Frozen<Held>> = Map(),
  recursive: Set<List<u8>>,
}

// `recursive` names the locks that their holder may take again.
pub fn Trace.new(recursive: [Text]) -> Trace {
  Trace { recursive: Set.of(recursive.map(name => copy name.bytes)) }
}

fn cite(number: Int, line: [u8]) -> Citation { Citation { number, text: line.trim().utf8_lossy() } }

pub fn Trace.add_line(edit self, line: [u8]) {
  @line_count += 1
  :event(event) = log.parse(line) else return
  @event_count += 1
  task = @tasks.number(event.task)
  lock = @locks.number(event.lock)
  edit held = @held_by_task.get_or_insert_by(task, () => Frozen.of(Held.new()))

  match event.action {
    :acquire(mode, can_wait) => {
      taken = Frozen.of(Take { task, lock, mode, line: cite(@line_count, line) })
      is_reentry = held.has_in_mode(lock, mode) and @recursive.has(event.lock)
      if can_wait and not is_reentry { @arrows.record(Sighting { taken, held }) }
      held.edit_value(locks => locks.add(taken))
    }
    :release => _ = held.edit_value(locks => locks.release(lock))
  }
}
