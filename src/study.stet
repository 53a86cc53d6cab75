// All that was learned from a log. The report and the picture are both made from this.
import ./arrows { Arrow, Ends }
import ./cycles { Length, has_circle }
import ./findings { Findings, Role, is_dangerous, is_short_circle }
import ./hidden { Hidden }
import ./locks { Group, Node }
import ./ranking { Ranking }
import ./trace { Trace }

pub data Study { trace: Trace, findings: Findings, hidden: Hidden, ranking: Ranking }

// `hide` names the groups to leave out. Their circles are still found, since they're no less real.
pub fn Study.new(
  take replayed: Trace,
  max_length: Length,
  max_enlarged: Size,
  hide: [List<u8>] = [],
) -> Study {
  // Just what's named is hidden, and that changes nothing that an arrow cites or counts.
  claim identical(result.hidden, Hidden.new(result.trace.locks, hide))
  claim identical(result.trace, old replayed)

  // Whatever is hidden, every short circle is counted, and nobody is told that there's no danger
  // while one is unprotected.
  claim every circle: List<Ends> {
    if is_short_circle(result.trace, max_length, circle) {
      has_circle(result.findings.counted, circle)
        and (result.findings.dangerous_count > 0 or not is_dangerous(result.trace, circle))
    }
  }

  claim result.findings.tallies(result.trace, result.findings.counted)

  // Only the arrows that are left decide the ranks, and only a circle of them lets one point up.
  claim result.ranking.honors_only(result.shown_arrows())
  claim result.ranking.agrees_with(result.trace.locks, result.shown_arrows())

  hidden = Hidden.new(replayed.locks, hide)
  Study {
    findings: findings.find(replayed, max_length, max_enlarged),
    ranking: ranking.rank(replayed.locks, replayed.arrows, hidden.shown_arrows(replayed.arrows)),
    hidden,
    trace: replayed,
  }
}

pub fn Study.name(self, node: Node) -> Text { @trace.locks.name(node) }

pub fn Study.group(self, node: Node) -> Group { @trace.locks.groups[node] }

pub fn Study.arrow(self, ends: Ends) -> read Arrow { @trace.arrows.by_ends[ends] }

pub fn Study.shown_arrows(self) -> List<Ends> { @hidden.shown_arrows(@trace.arrows) }

// The groups that have an arrow left, and those that have none. A hidden one is in neither list.
pub fn Study.nested_and_lone(self) -> (List<Group>, List<Group>) {
  var nested = Set<Group>()
  for (from, to) in @shown_arrows() { nested.extend([@group(from), @group(to)]) }
  groups = List
    .filled_by(@trace.locks.node_count(), node => Node(node))
    .filter(node => not @trace.locks.is_in_class(node) and not @hidden.has(node))
  (groups.filter(group => nested.has(group)), groups.filter(group => not nested.has(group)))
}

// The role of each group, by its number. It's that of the worst circle through it or inside it.
pub fn Study.group_roles(self) -> List<Role> {
  var roles = List.filled(@trace.locks.node_count(), Role.orderly)
  for (from, _), role in @findings.roles {
    edit worst = roles[@group(from)]
    if Int(role) > Int(worst) { worst = role }
  }

  roles
}
