// What a log's events mean, said slowly and plainly. The replay is proved against these
// definitions, and none of them runs. A list of events is always from a single boot, and is read as
// if it were the whole log.
import ./arrows { Ends, Sighting }
import ./held { Held, Take, Task }
import ./locks { Group, Lock, Locks }
import ./log { Action, Mode }

// An event, with its names numbered, and the line that it's on.
pub spec data Entry {
  task: Task,
  action: Action,
  lock: Lock,
  group: Group,
  is_recursive: Bool,  // --recursive names the lock, or its class.
  number: Int,
  line: List<u8>,
}

pub type Boot = List<Entry>

// Whether each event is of a lock, and has that lock's group.
pub spec fn are_grouped(events: [Entry], locks: Locks) -> Bool {
  every event in events {
    locks.has_lock(event.lock) and locks.groups.get(event.lock) == event.group
  }
}

// Whether this record is of that event, and cites its line by number and text.
pub spec fn is_take_of(taken: Take, event: Entry) -> Bool {
  event.action is :acquire(mode, _)
    and taken.task == event.task
    and taken.lock == event.lock
    and taken.group == event.group
    and taken.mode == mode
    and taken.line.number == event.number
    and taken.line.text == event.line.trim().utf8_lossy()
}

// `depth` counts the takes that haven't been released, of which `since` was the first.
pub spec data Holding { since: Entry, depth: Int }

// How the task holds the lock after these events. Only its own takes and releases of that one lock
// matter, so it makes no difference in which order it releases others, or what other tasks do.
pub spec fn holding(events: [Entry], task: Task, lock: Lock) -> Holding? {
  claim if result is some(hold) { hold.depth > 0 and hold.since.lock == lock }

  latest = try events.last()
  earlier = holding(events[..events.size - 1], task, lock)
  if latest.task != task or latest.lock != lock { return earlier }

  depth = (earlier?.depth else 0) + (if latest.action is :release { -1 } else { 1 })
  if depth > 0 { Holding { since: earlier?.since else latest, depth } } else { none }
}

// Whether this is exactly what the task holds after these events.
pub spec fn is_held_set(held: Held, events: [Entry], task: Task) -> Bool {
  every lock: Lock {
    if holding(events, task, lock) is some(real) {
      held.holds.get(lock) is some(hold)
        and is_take_of(hold.since.value, real.since)
        and hold.depth == real.depth
    } else {
      not held.holds.has(lock)
    }
  }
}

pub spec fn holds_in_mode(events: [Entry], task: Task, lock: Lock, mode: Mode) -> Bool {
  holding(events, task, lock) is some(hold)
    and hold.since.action is :acquire(held, _)
    and held == mode
}

// From here on, `earlier` is all the events that came before `event`.
pub spec fn is_reentry(earlier: [Entry], event: Entry) -> Bool {
  event.is_recursive
    and event.action is :acquire(mode, _)
    and holds_in_mode(earlier, event.task, event.lock, mode)
}

pub spec fn can_wait(earlier: [Entry], event: Entry) -> Bool {
  event.action is :acquire(_, true) and not is_reentry(earlier, event)
}

// Whether the event's task could wait for the second lock, while it held the first. One that
// already holds the second is only waiting for itself. Classes make no difference to this.
pub spec fn is_nesting(earlier: [Entry], event: Entry, ends: Ends) -> Bool {
  can_wait(earlier, event)
    and event.lock == ends.1
    and holding(earlier, event.task, ends.0) is not none
    and (ends.0 == ends.1 or holding(earlier, event.task, ends.1) is none)
}

// The arrow that's made by taking one lock under another. Two locks of one class keep their own
// names, as does a lock under itself. Otherwise a class stands in for each of its locks.
pub spec fn arrow_between(outer: Entry, inner: Entry) -> Ends {
  is_inside = outer.group == inner.group or outer.lock == inner.lock
  if is_inside { (outer.lock, inner.lock) } else { (outer.group, inner.group) }
}

// The arrow that the event makes from one lock, if it's nested in that lock.
pub spec fn arrow_from(earlier: [Entry], event: Entry, lock: Lock) -> Ends? {
  if not is_nesting(earlier, event, (lock, event.lock)) { return none }
  arrow_between((try holding(earlier, event.task, lock)).since, event)
}

pub spec fn is_occurrence(earlier: [Entry], event: Entry, ends: Ends) -> Bool {
  any lock: Lock { arrow_from(earlier, event, lock) == ends }
}

pub spec fn is_sighting_of(sighting: Sighting, earlier: [Entry], event: Entry) -> Bool {
  can_wait(earlier, event)
    and is_take_of(sighting.taken.value, event)
    and is_held_set(sighting.held.value, earlier, event.task)
}

pub proof fn sighting_shows_occurrence(
  sighting: Sighting,
  earlier: [Entry],
  event: Entry,
  ends: Ends,
) {
  require is_sighting_of(sighting, earlier, event)
  claim sighting.shows(ends) == is_occurrence(earlier, event, ends)
}

// Whether there's one sighting for each take that can wait, in order, and no other. Those of the
// past boots come first, and then those of the latest one's events.
pub spec fn are_sightings_of(seen: [Sighting], past: [Boot], events: [Entry]) -> Bool {
  decreases (past.size, events.size)

  latest = events.last() else {
    previous = past.last() else return seen.is_empty()
    return are_sightings_of(seen, past[..past.size - 1], previous)
  }

  earlier = events[..events.size - 1]
  if not can_wait(earlier, latest) { return are_sightings_of(seen, past, earlier) }

  seen.last() is some(sighting)
    and is_sighting_of(sighting, earlier, latest)
    and are_sightings_of(seen[..seen.size - 1], past, earlier)
}

// The lock that the task's latest event asked for, if it may still be waiting for that.
pub spec fn awaited(events: [Entry], task: Task) -> Lock? {
  latest = try events.last()
  earlier = events[..events.size - 1]
  if latest.task != task { return awaited(earlier, task) }

  is_new = holding(earlier, task, latest.lock) is none
  if is_new and latest.action is :acquire(_, true) { latest.lock } else { none }
}

// Whether some other task is known to hold the lock, in a way that rules out holding it in `mode`.
pub spec fn is_shut_out(events: [Entry], task: Task, lock: Lock, mode: Mode) -> Bool {
  any other: Task {
    other != task
      and holding(events, other, lock) is not none
      and awaited(events, other) != lock
      and (mode is :exclusive or holds_in_mode(events, other, lock, :exclusive))
  }
}

// Whether the event shows that two tasks held the lock at once, without both sharing it. A task
// that does anything has won all the locks that it asked for, and a try-lock is won when it's
// logged.
pub spec fn shows_overlap(earlier: [Entry], event: Entry, lock: Lock) -> Bool {
  if holding(earlier, event.task, lock) is some(hold) {
    hold.since.action is :acquire(mode, _) and is_shut_out(earlier, event.task, lock, mode)
  } else {
    event.lock == lock
      and event.action is :acquire(mode, false)
      and is_shut_out(earlier, event.task, lock, mode)
  }
}

pub spec fn was_taken(events: [Entry], lock: Lock) -> Bool {
  any event in events { event.lock == lock and event.action is not :release }
}

// Whether a lock's holder takes it again without excuse, or it has been taken and a task that
// doesn't hold it releases it.
pub spec fn is_misuse(earlier: [Entry], event: Entry) -> Bool {
  is_held = holding(earlier, event.task, event.lock) is not none
  match event.action {
    :acquire(_, _) => is_held and not is_reentry(earlier, event)
    :release => not is_held and was_taken(earlier, event.lock)
  }
}

// Whether any of the events shows that the lock doesn't really keep other tasks out.
pub spec fn is_doubtful(events: [Entry], lock: Lock) -> Bool {
  latest = events.last() else return false
  earlier = events[..events.size - 1]
  is_doubtful(earlier, lock)
    or shows_overlap(earlier, latest, lock)
    or (latest.lock == lock and is_misuse(earlier, latest))
}

pub spec fn is_ever_doubtful(boots: [Boot], lock: Lock) -> Bool {
  any events in boots { is_doubtful(events, lock) }
}

// The event that's being replayed, and those that came before it.
pub spec data Turn { earlier: List<Entry>, event: Entry }

pub spec fn Turn.events(self) -> [Entry] { @earlier + [@event] }

// Whether the event's task holds its lock before it, and after it.
pub spec fn Turn.was_held(self) -> Bool { holding(@earlier, @event.task, @event.lock) is not none }
pub spec fn Turn.is_held(self) -> Bool { holding(@events(), @event.task, @event.lock) is not none }

// What one more event changes. It leaves other tasks and other locks alone.
pub proof fn turn_is_local(turn: Turn) {
  spec earlier = turn.earlier
  spec event = turn.event
  spec events = turn.events()
  claim events[..events.size - 1] == earlier
  claim every task: Task {
    task == event.task or awaited(events, task) == awaited(earlier, task)
  }

  claim every task: Task {
    every lock: Lock {
      (task == event.task and lock == event.lock)
        or holding(events, task, lock) == holding(earlier, task, lock)
    }
  }

  claim every lock: Lock {
    was_taken(events, lock)
      == (was_taken(earlier, lock) or (event.lock == lock and event.action is not :release))
  }
}

pub spec fn has_take(events: [Entry], sighting: Sighting) -> Bool {
  any at, event in events { is_sighting_of(sighting, events[..at], event) }
}

pub proof fn sighting_has_take(seen: [Sighting], past: [Boot], events: [Entry], index: Int) {
  require are_sightings_of(seen, past, events), 0 <= index < seen.size
  claim has_take(events, seen[index]) or any boot in past { has_take(boot, seen[index]) }
  decreases (past.size, events.size)

  last = events.size - 1
  if events.is_empty() {
    sighting_has_take(seen, past[..past.size - 1], past[past.size - 1], index)
  } else if not can_wait(events[..last], events[last]) {
    sighting_has_take(seen, past, events[..last], index)
  } else if index < seen.size - 1 {
    sighting_has_take(seen[..seen.size - 1], past, events[..last], index)
  }
}

// The take is event number `at` of boot number `boot`.
pub proof fn take_has_sighting(
  seen: [Sighting],
  past: [Boot],
  events: [Entry],
  boot: Int,
  at: Int,
) {
  require are_sightings_of(seen, past, events), 0 <= boot <= past.size

  spec own = if boot < past.size { past[boot][..] } else { events }

  require 0 <= at < own.size, can_wait(own[..at], own[at])

  claim any sighting in seen { is_sighting_of(sighting, own[..at], own[at]) }

  decreases (past.size, events.size)

  last = events.size - 1
  if events.is_empty() {
    take_has_sighting(seen, past[..past.size - 1], past[past.size - 1], boot, at)
  } else if boot < past.size or at < last {
    kept = if can_wait(events[..last], events[last]) { seen[..seen.size - 1] } else { seen }
    take_has_sighting(kept, past, events[..last], boot, at)
  }
}
