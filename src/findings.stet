// Judges every short circle, and keeps the worst for a closer look.
import ./arrows { Arrows, Ends }
import ./cycles { Length, Search, are_distinct, has_circle, is_circle, is_same_circle }
import ./locks { Lock }
import ./trace { Trace }
import ./verdict { protects }
import ./walk { is_closed_path }

// The worst circle that an arrow is on. `long` means only circles that were too long to search.
pub type Role = orderly | long | protected | dangerous

pub data Circle {
  arrows: List<Ends>,
  protector: Lock?,
  is_detour: Bool,  // A shorter circle among the same locks is at least as bad.
}

pub fn Circle.role(self) -> Role {
  if @protector is none { :dangerous } else { :protected }
}

// Whether there are circles that were too long to search.
pub type Longer = no | maybe | yes

pub data Findings {
  max_length: Length,
  dangerous_count: Int = 0,
  protected_count: Int = 0,
  worst: List<Circle> = [],
  roles: Map<Ends, Role> = Map(),  // It has the arrows that are on a circle of any length.
  longer: Longer = :no,
  counted: ProofOnly<List<List<Ends>>> = proof_only([]),
}

pub fn Findings.role(self, ends: Ends) -> Role { @roles.get(ends) else :orderly }

// One wrong arrow in a deep hierarchy makes many circles, and the direct one explains the rest.
fn is_detour(trace: Trace, circle: [Ends], is_protected: Bool) -> Bool {
  for first in 0..circle.size {
    for kept in 1..circle.size - 1 {
      shortcut = (circle[(first + kept) % circle.size].0, circle[first].0)
      if not trace.arrows.by_ends.has(shortcut) { continue }
      if is_protected { return true }

      var shorter = List.filled_by(kept, at => circle[(first + at) % circle.size])
      shorter.push(shortcut)
      if verdict.judge(trace, shorter) is none { return true }
    }
  }

  false
}

// Turns the circle so that the arrow that occurred last, and so closed it, comes last.
fn in_log_order(arrows: Arrows, circle: [Ends]) -> List<Ends> {
  claim if is_closed_path(circle) {
    is_closed_path(result) and is_same_circle(result, circle) and result.size == circle.size
  }

  closing = circle.find_max_by(ends => arrows.by_ends[ends].taking_line().number)
    else panic("a circle has an arrow")
  circle[closing + 1..] + circle[..closing + 1]
}

pub spec fn is_dangerous(trace: Trace, circle: [Ends]) -> Bool {
  every lock: Lock { not protects(trace, circle, lock) }
}

// Whether both counts are right for these circles, and each arrow of a dangerous one is marked so.
pub spec fn Findings.tallies(self, trace: Trace, circles: [List<Ends>]) -> Bool {
  @dangerous_count == circles.count(circle => is_dangerous(trace, circle))
    and @dangerous_count + @protected_count == circles.size
    and every circle in circles {
      if is_dangerous(trace, circle) {
        every ends in circle { @roles.get(ends) == :dangerous }
      }
    }
}

fn mark(edit roles: Map<Ends, Role>, circle: [Ends], is_protected: Bool) {
  claim every ends: Ends {
    (roles.get(ends) == :dangerous)
      == ((old roles).get(ends) == :dangerous or (not is_protected and circle.has(ends)))
  }

  for ends in circle {
    edit role = roles[ends]
    if role is not :dangerous {
      role = if is_protected { :protected } else { :dangerous }
    }
  }
}

fn Findings.tally(edit self, trace: Trace, circle: [Ends]) -> Lock? {
  proved require @tallies(trace, @counted)
  claim @counted == old @counted + [circle] and @tallies(trace, @counted)
  claim is_verdict(trace, circle, result)

  protector = verdict.judge(trace, circle)
  if protector is none { @dangerous_count += 1 } else { @protected_count += 1 }
  mark(edit @roles, circle, protector is not none)
  @counted = proof_only(@counted + [circle])
  protector
}

spec fn is_verdict(trace: Trace, circle: [Ends], protector: Lock?) -> Bool {
  if protector is some(lock) { protects(trace, circle, lock) } else { is_dangerous(trace, circle) }
}

pub spec fn is_short_circle(trace: Trace, max_length: Int, circle: [Ends]) -> Bool {
  is_closed_path(circle)
    and circle.size <= max_length
    and every ends in circle { trace.arrows.by_ends.has(ends) }
}

spec fn Circle.is_true_to(self, trace: Trace, max_length: Int) -> Bool {
  is_short_circle(trace, max_length, @arrows) and is_verdict(trace, @arrows, @protector)
}

proof fn danger_is_counted(findings: Findings, trace: Trace, circle: [Ends]) {
  require findings.tallies(trace, findings.counted), has_circle(findings.counted, circle)
  require is_closed_path(circle), every each in findings.counted { is_closed_path(each) }
  require is_dangerous(trace, circle)
  claim findings.dangerous_count > 0

  if findings.counted.first_where(each => is_same_circle(each, circle)) is some(same) {
    prove if same.size > 1 {
      circle.has(same[0]) and circle.has(same[1]) and circle.size > 1
    }

    prove is_dangerous(trace, same)
  }
}

// Circles, by whether they're protected, whether they're detours, and their size.
type BySeverity = Map<(Bool, Bool, Int), List<Circle>>

spec fn are_true_to(by_severity: BySeverity, trace: Trace, max_length: Int) -> Bool {
  every _, kept in by_severity {
    every circle in kept { circle.is_true_to(trace, max_length) }
  }
}

// Keeps at most `max_kept` circles: dangerous before protected, direct before detours, and then the
// shortest.
pub fn find(trace: Trace, max_length: Length, max_kept: Size) -> Findings {
  // No short circle is missed, invented or counted twice.
  claim every circle: List<Ends> {
    if is_short_circle(trace, max_length, circle) { has_circle(result.counted, circle) }
  }

  claim every circle in result.counted { is_short_circle(trace, max_length, circle) }
  claim are_distinct(result.counted)
  claim result.tallies(trace, result.counted)

  // Each one that's kept is real, and has the right verdict.
  claim every circle in result.worst { circle.is_true_to(trace, max_length) }

  // Nobody is told that there's no danger while a short circle is unprotected.
  claim every circle: List<Ends> {
    if is_short_circle(trace, max_length, circle) and is_dangerous(trace, circle) {
      result.dangerous_count > 0
    }
  }

  var findings = Findings { max_length }
  all_ends = trace.arrows.by_ends.keys()
  (knotted, largest_knot) = cycles.knots(trace.locks.node_count(), all_ends)
  for ends in knotted { findings.roles[ends] = :long }
  prove every ends: Ends { all_ends.has(ends) == trace.arrows.by_ends.has(ends) }
  prove every circle: List<Ends> {
    is_short_circle(trace, max_length, circle)
      == (is_circle(knotted, circle) and circle.size <= max_length)
  }

  var by_severity: BySeverity = Map()
  var search = Search.new(trace.locks.node_count(), knotted, max_length)
  while search.advance() {
    invariant search.edges == knotted and search.walk.max_length == max_length
    invariant findings.counted == search.found and findings.tallies(trace, findings.counted)
    invariant findings.worst.is_empty() and are_true_to(by_severity, trace, max_length)

    circle = search.walk.circle
    prove search.is_short(circle) and is_short_circle(trace, max_length, circle)
    protector = findings.tally(trace, circle)
    is_protected = protector is not none
    detour = is_detour(trace, circle, is_protected)
    edit kept = by_severity.get_or_insert((is_protected, detour, circle.size), [])
    if kept.size < max_kept {
      enlarged = Circle { arrows: in_log_order(trace.arrows, circle), protector, is_detour: detour }
      prove enlarged.is_true_to(trace, max_length)
      kept.push(enlarged)
    }
  }

  prove every circle: List<Ends> {
    if is_short_circle(trace, max_length, circle) and is_dangerous(trace, circle) {
      findings.dangerous_count > 0
    }
  } by {
    danger_is_counted(findings, trace, circle)
  }

  for severity in by_severity.keys().sorted() {
    invariant every circle in findings.worst { circle.is_true_to(trace, max_length) }

    findings.worst.extend(by_severity[severity])
  }

  findings.worst.truncate(max_kept)

  if findings.roles.any((_, role) => role is :long) {
    findings.longer = :yes
  } else if largest_knot > max_length {
    findings.longer = :maybe
  }

  findings
}
