// What a log's events mean, said slowly and plainly. The replay is proved against these
// definitions, and none of them runs.
import ./held { Held, Lock, Take, Task }
import ./log { Action }

// An event, with its names numbered, and the line that it's on.
pub spec data Entry {
  task: Task,
  action: Action,
  lock: Lock,
  is_recursive: Bool,  // --recursive names the lock.
  number: Int,
  line: List<u8>,
}

// Whether this record is of that event, and cites its line by number and text.
pub spec fn is_take_of(taken: Take, event: Entry) -> Bool {
  event.action is :acquire(mode, _)
    and taken.task == event.task
    and taken.lock == event.lock
    and taken.mode == mode
    and taken.line.number == event.number
    and taken.line.text == event.line.trim().utf8_lossy()
}

// `depth` counts the takes that haven't been released, of which `since` was the first.
pub spec data Holding { since: Entry, depth: Int }

// How the task holds the lock after these events. Only its own takes and releases of that one lock
// matter, so it makes no difference in which order it releases others, or what other tasks do.
pub spec fn holding(events: [Entry], task: Task, lock: Lock) -> Holding? {
  latest = try events.last()
  earlier = holding(events[..events.size - 1], task, lock)
  if latest.task != task or latest.lock != lock { return earlier }

  depth = (earlier?.depth else 0) + (if latest.action is :release { -1 } else { 1 })
  if depth > 0 { Holding { since: earlier?.since else latest, depth } } else { none }
}

// Whether this is exactly what the task holds after these events.
pub spec fn is_held_set(held: Held, events: [Entry], task: Task) -> Bool {
  every lock: Lock {
    if holding(events, task, lock) is some(real) {
      held.holds.get(lock) is some(hold)
        and is_take_of(hold.since.value, real.since)
        and hold.depth == real.depth
    } else {
      not held.holds.has(lock)
    }
  }
}
