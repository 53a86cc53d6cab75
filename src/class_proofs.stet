// Proves that --class never loses a circle. Nothing here runs.
//
// A plain circle is one that's found without --class, and is defined by the log's nestings alone.
// Each theorem ends at a short circle of the trace, which `findings.find` is proved to count.
import ./arrows { Ends }
import ./findings { is_short_circle }
import ./held { Task }
import ./history {
  Boot, Entry, holding, holds_in_mode, is_ever_doubtful, is_nesting, is_occurrence,
}
import ./locks { Group, Lock, Locks }
import ./trace { Trace, no_occurrence_is_missed }
import ./verdict { is_always_held, protects }
import ./walk { is_closed_path }

spec fn was_nested(boots: [Boot], pair: Ends) -> Bool {
  any events in boots {
    any at, event in events { is_nesting(events[..at], event, pair) }
  }
}

spec fn is_plain_circle(trace: Trace, circle: [Ends]) -> Bool {
  is_closed_path(circle) and every pair in circle { was_nested(trace.boots(), pair) }
}

spec fn is_always_nested_under(boots: [Boot], pair: Ends, lock: Lock) -> Bool {
  every events in boots {
    every at, event in events {
      if is_nesting(events[..at], event, pair) {
        holds_in_mode(events[..at], event.task, lock, :exclusive)
      }
    }
  }
}

spec fn protects_plainly(trace: Trace, circle: [Ends], lock: Lock) -> Bool {
  circle.size > 1
    and not is_ever_doubtful(trace.boots(), lock)
    and every pair in circle { is_always_nested_under(trace.boots(), pair, lock) }
}

spec fn group_of(locks: Locks, lock: Lock) -> Group { locks.groups.get(lock) else lock }

spec fn stays_in_group(locks: Locks, pair: Ends) -> Bool {
  group_of(locks, pair.0) == group_of(locks, pair.1)
}

spec fn groups_of(locks: Locks, pair: Ends) -> Ends {
  (group_of(locks, pair.0), group_of(locks, pair.1))
}

spec fn arrow_for(locks: Locks, pair: Ends) -> Ends {
  if stays_in_group(locks, pair) { pair } else { groups_of(locks, pair) }
}

// A circle that lies inside one class is unchanged, and has the same protectors.
pub proof fn inside_circle_is_kept(trace: Trace, circle: [Ends]) {
  require is_plain_circle(trace, circle)
  require every pair in circle { stays_in_group(trace.locks, pair) }
  claim is_short_circle(trace, circle.size, circle)
  claim every lock: Lock {
    protects(trace, circle, lock) == protects_plainly(trace, circle, lock)
  }

  prove every pair in circle {
    trace.arrows.by_ends.has(pair) and (pair.0 == pair.1 or trace.locks.is_inside(pair))
  } by {
    pair_has_arrow(trace, pair)
  }

  prove every pair in circle {
    every lock: Lock {
      is_always_held(trace.boots(), pair, lock) == is_always_nested_under(trace.boots(), pair, lock)
    }
  } by {
    guards_match_nestings(trace, pair, lock)
  }
}

// Any other becomes a circle, no longer than it was, among the classes and locks that it passes.
pub proof fn crossing_circle_is_found(trace: Trace, circle: [Ends]) {
  require is_plain_circle(trace, circle)
  require any pair in circle { not stays_in_group(trace.locks, pair) }

  spec steps = circle.map(pair => groups_of(trace.locks, pair))

  claim any found: List<Ends> {
    is_short_circle(trace, circle.size, found) and every ends in found { steps.has(ends) }
  }

  prove every pair in circle { trace.arrows.by_ends.has(arrow_for(trace.locks, pair)) } by {
    pair_has_arrow(trace, pair)
  }

  prove every ends in steps { ends.0 == ends.1 or trace.arrows.by_ends.has(ends) }
  tour_has_circle(steps)
}

// If it has no two locks of one class, it keeps its shape, and gains no protector.
pub proof fn danger_is_kept(trace: Trace, circle: [Ends]) {
  require is_plain_circle(trace, circle)
  require every at in 0..circle.size {
    every before in 0..at {
      group_of(trace.locks, circle[before].0) != group_of(trace.locks, circle[at].0)
    }
  }

  spec renamed = circle.map(pair => arrow_for(trace.locks, pair))

  claim is_short_circle(trace, circle.size, renamed)
  claim every lock: Lock {
    if protects(trace, renamed, lock) { protects_plainly(trace, circle, lock) }
  }

  prove every pair in circle { trace.arrows.by_ends.has(arrow_for(trace.locks, pair)) } by {
    pair_has_arrow(trace, pair)
  }

  prove every at in 0..circle.size {
    if circle.size > 1 { renamed[at] == groups_of(trace.locks, circle[at]) }
  }

  prove every at, pair in circle {
    every lock: Lock {
      if is_always_held(trace.boots(), renamed[at], lock) {
        is_always_nested_under(trace.boots(), pair, lock)
      }
    }
  } by {
    guards_match_nestings(trace, pair, lock)
  }
}

proof fn holding_has_take(events: [Entry], task: Task, lock: Lock) {
  claim if holding(events, task, lock) is some(hold) { events.has(hold.since) }

  if events.size > 0 { holding_has_take(events[..events.size - 1], task, lock) }
}

proof fn nesting_makes_arrow(locks: Locks, events: [Entry], at: Int, from: Lock) {
  require 0 <= at < events.size and history.are_grouped(events, locks)

  spec pair = (from, events[at].lock)

  claim if is_nesting(events[..at], events[at], pair) {
    history.arrow_from(events[..at], events[at], from) == arrow_for(locks, pair)
      and locks.has_lock(pair.0)
      and locks.has_lock(pair.1)
  }

  holding_has_take(events[..at], events[at].task, from)
}

proof fn pair_has_arrow(trace: Trace, pair: Ends) {
  require was_nested(trace.boots(), pair)
  claim trace.arrows.by_ends.has(arrow_for(trace.locks, pair))
  claim if stays_in_group(trace.locks, pair) { pair.0 == pair.1 or trace.locks.is_inside(pair) }

  prove every boot, events in trace.boots() {
    every at, event in events {
      if is_nesting(events[..at], event, pair) {
        trace.arrows.by_ends.has(arrow_for(trace.locks, pair))
          and trace.locks.has_lock(pair.0)
          and trace.locks.has_lock(pair.1)
      }
    }
  } by {
    nesting_makes_arrow(trace.locks, events, at, pair.0)
    no_occurrence_is_missed(trace, arrow_for(trace.locks, pair), boot, at)
  }
}

// Each nesting is an occurrence of its arrow, and an arrow inside a class has no others.
proof fn occurrences_match_nestings(locks: Locks, events: [Entry], at: Int, pair: Ends) {
  require 0 <= at < events.size and history.are_grouped(events, locks)

  spec is_nested = is_nesting(events[..at], events[at], pair)
  spec occurs = is_occurrence(events[..at], events[at], arrow_for(locks, pair))

  claim if is_nested { occurs }
  claim if occurs and stays_in_group(locks, pair) { is_nested }

  nesting_makes_arrow(locks, events, at, pair.0)
}

proof fn guards_match_nestings(trace: Trace, pair: Ends, lock: Lock) {
  spec guards_arrow = is_always_held(trace.boots(), arrow_for(trace.locks, pair), lock)
  spec guards_pair = is_always_nested_under(trace.boots(), pair, lock)
  claim if guards_arrow { guards_pair }
  claim if guards_pair and stays_in_group(trace.locks, pair) { guards_arrow }

  prove every events in trace.boots() {
    every at, event in events {
      if stays_in_group(trace.locks, pair) {
        is_nesting(events[..at], event, pair) == is_occurrence(events[..at], event, pair)
      } else {
        not is_nesting(events[..at], event, pair)
          or is_occurrence(events[..at], event, arrow_for(trace.locks, pair))
      }
    }
  } by {
    occurrences_match_nestings(trace.locks, events, at, pair)
  }
}

// Whether each step begins where the one before it ends, all the way round. Unlike a circle, a tour
// may stay where it is, or come back to a place.
spec fn is_tour(steps: [Ends]) -> Bool {
  steps.size > 0
    and steps[steps.size - 1].1 == steps[0].0
    and every at in 1..steps.size { steps[at - 1].1 == steps[at].0 }
}

spec fn has_circle_within(steps: [Ends]) -> Bool {
  any found: List<Ends> {
    is_closed_path(found)
      and found.size <= steps.size
      and every ends in found { steps.has(ends) and ends.0 != ends.1 }
  }
}

proof fn tour_has_circle(steps: [Ends]) {
  require is_tour(steps) and any ends in steps { ends.0 != ends.1 }
  claim has_circle_within(steps)
  decreases steps.size

  // A tour that leaves a place twice is two shorter tours, and one of them goes somewhere.
  prove every at in 0..steps.size {
    every before in 0..at {
      if steps[before].0 == steps[at].0 { has_circle_within(steps) }
    }
  } by {
    middle = steps[before..at]
    rest = steps[..before] + steps[at..]
    if middle.any(ends => ends.0 != ends.1) {
      tour_has_circle(middle)
    } else {
      tour_has_circle(rest)
    }
  }
}
