// Decides whether a circle is protected. A circle is given as its arrows, in order.
import ./arrows { Arrows, Ends, Sighting }
import ./audit { Doubt }
import ./history { Boot, holds_in_mode, is_ever_doubtful, is_occurrence }
import ./locks { Lock, Locks }
import ./trace { Trace, arrows_cite_real_lines, no_occurrence_is_missed }

// A lock in a class can only protect a circle that's inside a class. Any other circle stands for
// many, and next time another lock of the class may be held.
fn is_eligible(locks: Locks, circle: [Ends], lock: Lock) -> Bool {
  not locks.is_in_class(lock) or circle.all(ends => locks.is_inside(ends))
}

// The lock that lets only one task into the circle at a time, if there is one.
pub fn protector(locks: Locks, arrows: Arrows, doubts: Map<Lock, Doubt>, circle: [Ends]) -> Lock? {
  require circle.size > 0
  require every ends in circle { arrows.by_ends.has(ends) }

  // One exclusive lock was held in every occurrence of all the arrows.
  claim if result is some(guard) {
    every sighting in arrows.seen {
      every ends in circle {
        if sighting.shows(ends) {
          sighting.held.holds.get(guard) is some(hold) and hold.since.mode is :exclusive
        }
      }
    }
  }

  // Nobody is reassured by a lock that may not be exclusive, or about a task that waits for itself.
  claim if result is some(guard) { not doubts.has(guard) and circle.size > 1 }
  claim if result is some(guard) { is_eligible(locks, circle, guard) }

  // No protector is overlooked.
  claim if result is none and circle.size > 1 {
    every lock: Lock {
      doubts.has(lock)
        or not guards_all(arrows, circle, lock)
        or not is_eligible(locks, circle, lock)
    }
  }

  if circle.size == 1 { return none }
  for lock, _ in arrows.by_ends[circle[0]].first().held.holds {
    if guards_all(arrows, circle, lock)
        and not doubts.has(lock)
        and is_eligible(locks, circle, lock) {
      return lock
    }
  }

  none
}

pub fn guards_all(arrows: Arrows, circle: [Ends], lock: Lock) -> Bool {
  circle.all(ends => arrows.by_ends.get(ends) is some(arrow) and arrow.has_guard(lock))
}

// Whether the lock was held exclusively in each occurrence of the arrow, by a take in that same
// boot.
pub spec fn is_always_held(boots: [Boot], ends: Ends, lock: Lock) -> Bool {
  every events in boots {
    every at, event in events {
      if is_occurrence(events[..at], event, ends) {
        holds_in_mode(events[..at], event.task, lock, :exclusive)
      }
    }
  }
}

// The few witnesses that an arrow keeps give the same answer as the whole log would.
pub proof fn guards_match_log(trace: Trace, ends: Ends, lock: Lock) {
  require trace.arrows.by_ends.has(ends)
  claim trace.arrows.by_ends[ends].has_guard(lock) == is_always_held(trace.boots(), ends, lock)

  if trace.arrows.by_ends[ends].has_guard(lock) {
    prove every boot, events in trace.boots() {
      every at, event in events {
        if is_occurrence(events[..at], event, ends) {
          holds_in_mode(events[..at], event.task, lock, :exclusive)
        }
      }
    } by {
      no_occurrence_is_missed(trace, ends, boot, at)
    }
  } else {
    arrows_cite_real_lines(trace, ends)
  }
}

pub spec fn protects(trace: Trace, circle: [Ends], lock: Lock) -> Bool {
  circle.size > 1
    and not is_ever_doubtful(trace.boots(), lock)
    and (not trace.locks.is_in_class(lock) or every ends in circle { trace.locks.is_inside(ends) })
    and every ends in circle { is_always_held(trace.boots(), ends, lock) }
}

// The verdict on one of a trace's circles. It's right both ways, going by the log's own events.
pub fn judge(trace: Trace, circle: [Ends]) -> Lock? {
  claim if result is some(lock) { protects(trace, circle, lock) }
  claim if result is none {
    every lock: Lock { not protects(trace, circle, lock) }
  }

  prove every lock: Lock {
    trace.audit.doubts.has(lock) == is_ever_doubtful(trace.boots(), lock)
  }

  prove every ends, arrow in trace.arrows.by_ends {
    every lock: Lock {
      arrow.has_guard(lock) == is_always_held(trace.boots(), ends, lock)
    }
  } by {
    guards_match_log(trace, ends, lock)
  }

  protector(trace.locks, trace.arrows, trace.audit.doubts, circle)
}

// The locks that the first occurrence of each arrow was under, outermost first. If the circle is
// dangerous anyway, a reader needs to be told why each of them doesn't count.
pub fn apparent_protectors(arrows: Arrows, circle: [Ends]) -> List<Lock> {
  firsts = circle.map(ends => arrows.by_ends[ends].first())
  holds = firsts[0].held.holds.values().sorted_by(hold => hold.since.line.number)
  holds.map(hold => hold.since.lock).filter(lock => firsts.all(first => first.is_under(lock)))
}

// The first occurrence of the arrow that wasn't under the lock.
pub fn first_without(arrows: Arrows, ends: Ends, lock: Lock) -> read Sighting? {
  arrows.by_ends[ends].witnesses.first_where(each => not each.is_under(lock))
}
