// Judges every short circle, and keeps the worst for a closer look.
import ./arrows { Arrows, Ends }
import ./cycles { Length }
import ./held { Lock }
import ./trace { Trace }
import ./verdict

// The worst circle that an arrow is on. `long` means only circles that were too long to search.
pub type Role = orderly | long | protected | dangerous

pub data Circle {
  arrows: List<Ends>,
  protector: Lock?,
  is_detour: Bool,  // A shorter circle among the same locks is at least as bad.
}

pub fn Circle.role(self) -> Role {
  if @protector is none { :dangerous } else { :protected }
}

// Whether there are circles that were too long to search.
pub type Longer = no | maybe | yes

pub data Findings {
  max_length: Length,
  dangerous_count: Int = 0,
  protected_count: Int = 0,
  worst: List<Circle> = [],
  roles: Map<Ends, Role> = Map(),  // It has the arrows that are on a circle of any length.
  longer: Longer = :no,
}

pub fn Findings.role(self, ends: Ends) -> Role { @roles.get(ends) else :orderly }

// One wrong arrow in a deep hierarchy makes many circles, and the direct one explains the rest.
fn is_detour(trace: Trace, circle: [Ends], is_protected: Bool) -> Bool {
  for first in 0..circle.size {
    for kept in 1..circle.size - 1 {
      shortcut = (circle[(first + kept) % circle.size].0, circle[first].0)
      if not trace.arrows.by_ends.has(shortcut) { continue }
      if is_protected { return true }

      var shorter = List.filled_by(kept, at => circle[(first + at) % circle.size])
      shorter.push(shortcut)
      if verdict.judge(trace, shorter) is none { return true }
    }
  }

  false
}

// Turns the circle so that the arrow that occurred last, and so closed it, comes last.
fn in_log_order(arrows: Arrows, circle: [Ends]) -> List<Ends> {
  closing = circle.find_max_by(ends => arrows.by_ends[ends].first().taken.line.number)
    else panic("a circle has an arrow")
  circle[closing + 1..] + circle[..closing + 1]
}

// Keeps at most `max_kept` circles: dangerous before protected, direct before detours, and then the
// shortest.
pub fn find(trace: Trace, max_length: Length, max_kept: Size) -> Findings {
  var findings = Findings { max_length }

  // An arrow is on a circle exactly if both of its locks are in one strongly connected component.
  all_ends = trace.arrows.by_ends.keys()
  knots = cycles.graph_of(trace.locks.count(), all_ends).strongly_connected_components()
  knotted = all_ends.filter(((from, to)) => knots.labels[from] == knots.labels[to])
  for ends in knotted { findings.roles[ends] = :long }

  var by_severity = Map<(Bool, Bool, Int), List<Circle>>()
  var search = cycles.Search.new(trace.locks.count(), knotted, max_length)
  while search.advance() {
    circle = search.walk.circle
    protector = verdict.judge(trace, circle)
    is_protected = protector is not none
    if is_protected { findings.protected_count += 1 } else { findings.dangerous_count += 1 }
    for ends in circle {
      edit role = findings.roles[ends]
      if role is not :dangerous {
        role = if is_protected { :protected } else { :dangerous }
      }
    }

    detour = is_detour(trace, circle, is_protected)
    edit kept = by_severity.get_or_insert((is_protected, detour, circle.size), [])
    if kept.size < max_kept {
      kept.push(Circle { arrows: in_log_order(trace.arrows, circle), protector, is_detour: detour })
    }
  }

  for severity in by_severity.keys().sorted() { findings.worst.extend(by_severity[severity]) }
  findings.worst.truncate(max_kept)

  if findings.roles.any((_, role) => role is :long) {
    findings.longer = :yes
  } else if knots.to_lists().any(members => members.size > max_length) {
    findings.longer = :maybe
  }

  findings
}
