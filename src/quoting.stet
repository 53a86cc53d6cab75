// Picks the log lines that are quoted beside a circle.
import ./arrows { Ends, Sighting }
import ./findings { Circle }
import ./held { Citation }
import ./locks { Lock, Node }
import ./study { Study }
import ./verdict

// The locks that seem to protect a dangerous circle, if you only look at the first occurrences.
pub fn near_misses(study: Study, circle: Circle) -> List<Lock> {
  if circle.protector is not none or circle.arrows.size == 1 { return [] }
  verdict.apparent_protectors(study.trace.arrows, circle.arrows)
}

// The line of the arrow's first occurrence that wasn't under the lock.
pub fn first_line_without(study: Study, ends: Ends, lock: Lock) -> Int? {
  verdict.first_without(study.trace.arrows, ends, lock)?.taken.line.number
}

// What a quoted line shows: the task taking an outer lock, the arrow's first lock or its second.
pub type Part = outer | holding | taking

pub data Quote { part: Part, line: Citation }

// One occurrence of an arrow. `without` has the near misses that it rules out.
pub data Exhibit { task: Text, quotes: List<Quote>, without: List<Lock> }

fn exhibit(
  study: Study,
  sighting: Sighting,
  from: Node,
  outer: [Lock],
  take without: List<Lock>,
) -> Exhibit {
  holds = sighting.held.holds
  cited = sighting.held.longest(from)

  // If the arrow leads from a class, the lock that it cites may be one of the outer ones.
  others = outer.filter(lock => lock != cited.lock)
  var quotes =
    others.filter_map(lock => Quote { part: :outer, line: (try holds.get(lock)).since.line })
  quotes.push(Quote { part: :holding, line: cited.line })
  quotes.push(Quote { part: :taking, line: sighting.taken.line })
  quotes.sort_by(quote => quote.line.number)
  Exhibit { task: study.trace.tasks.name(sighting.taken.task), quotes, without }
}

// The arrow's first occurrence, and any later ones that the circle's verdict depends on.
pub fn exhibits(study: Study, circle: Circle, ends: Ends) -> List<Exhibit> {
  missed = near_misses(study, circle)
  outer: List<Lock> = if circle.protector is some(lock) { [lock] } else { copy missed }
  var found = List<Exhibit>()
  for at, witness in study.arrow(ends).witnesses {
    without =
      missed.filter(lock => first_line_without(study, ends, lock) == witness.taken.line.number)
    if at == 0 or not without.is_empty() {
      found.push(exhibit(study, witness, ends.0, outer, without))
    }
  }

  found
}
