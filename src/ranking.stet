// Ranks the nodes from outermost, which is rank 0, to innermost.
//
// No ranking can agree with all of a circle's arrows. The commonest arrows are honored first, so
// the one that's left pointing upward is the rarest, which is usually the mistake.
import ./arrows { Arrows, Ends }
import ./locks { Locks, Node }

// `inner` has the arrows that were honored, and each of them leads to a greater rank.
pub type Ranking { pub readonly ranks: List<Int>, pub readonly inner: List<List<Node>> }
  claim @inner.size == @ranks.size and every rank in @ranks { rank >= 0 }
  claim every from in 0..min(@inner.size, @ranks.size) {
    every to in @inner[from] { to < @ranks.size and @ranks[from] < @ranks[to] }
  }

// Whether at most `length` of these arrows lead from one node to the other.
pub spec fn has_chain(arrows: [Ends], from: Node, to: Node, length: Int) -> Bool {
  decreases max(length, 0)

  from == to
    or (length > 0 and any last: Node {
      arrows.has((last, to)) and has_chain(arrows, from, last, length - 1)
    })
}

// The same, for any number of honored arrows.
spec fn Ranking.reaches(self, from: Node, to: Node) -> Bool {
  decreases @ranks.get(to) else 0

  from == to or any last: Node { @honors(last, to) and @reaches(from, last) }
}

spec fn Ranking.honors(self, from: Node, to: Node) -> Bool {
  from < @inner.size and @inner[from].has(to)
}

pub spec fn Ranking.honors_only(self, arrows: [Ends]) -> Bool {
  every from: Node {
    every to: Node {
      if @honors(from, to) { arrows.has((from, to)) }
    }
  }
}

proof fn honored_chain_is_real(
  ranking: Ranking,
  arrows: [Ends],
  from: Node,
  to: Node,
  length: Int,
) {
  require ranking.honors_only(arrows), to < ranking.ranks.size, ranking.ranks[to] <= length
  claim if ranking.reaches(from, to) { has_chain(arrows, from, to, length) }
  decreases length

  prove every last: Node {
    if ranking.honors(last, to) and ranking.reaches(from, last) {
      has_chain(arrows, from, last, length - 1)
    }
  } by {
    honored_chain_is_real(ranking, arrows, from, last, length - 1)
  }
}

// Whether a search for `goal` has nothing to gain from an arrow to `next`.
spec fn Ranking.is_passed(self, seen: Set<Node>, goal: Node, next: Node) -> Bool {
  next != goal and (seen.has(next) or (@ranks.get(next) else 0) >= (@ranks.get(goal) else 0))
}

spec fn Ranking.is_explored(self, seen: Set<Node>, goal: Node, node: Node) -> Bool {
  every next: Node {
    if @honors(node, next) { @is_passed(seen, goal, next) }
  }
}

proof fn search_is_complete(ranking: Ranking, seen: Set<Node>, from: Node, goal: Node, node: Node) {
  require seen.has(from), every each in seen { ranking.is_explored(seen, goal, each) }
  claim if node != from and ranking.reaches(from, node) { ranking.is_passed(seen, goal, node) }
  decreases ranking.ranks.get(node) else 0

  prove every last: Node {
    if ranking.honors(last, node) and ranking.reaches(from, last) {
      ranking.is_passed(seen, goal, node)
    }
  } by {
    search_is_complete(ranking, seen, from, goal, last)
  }
}

// Whether honored arrows lead from one node to the other.
fn Ranking.leads(self, from: Node, to: Node) -> Bool {
  claim from == to or result == @reaches(from, to)

  var seen = Set.of([from]), pending: List<Node> = [from]
  while pending.pop() is some(node) {
    invariant seen.has(from) and every each in pending { @reaches(from, each) }
    invariant every each in seen { pending.has(each) or @is_explored(seen, to, each) }

    for at, next in @inner[node] {
      invariant seen.has(from) and every each in pending { @reaches(from, each) }
      invariant every each in seen {
        each == node or pending.has(each) or @is_explored(seen, to, each)
      }

      invariant every each in @inner[node][..at] { @is_passed(seen, to, each) }

      prove @honors(node, next) and @reaches(from, next)
      if next == to { return true }
      if @ranks[next] < @ranks[to] and seen.add(next) { pending.push(next) }
    }
  }

  proof search_is_complete(self, seen, from, to, to)
  false
}

// Whether the node is below this rank, or is due to be moved below it.
spec fn will_be_below(ranks: [Int], needed: Map<Node, Int>, node: Node, rank: Int) -> Bool {
  (needed.get(node) else ranks.get(node) else 0) > rank
}

// Moves a node down to `rank`, and the nodes inside it as far as they then have to go.
fn Ranking.push_down(edit self, start: Node, rank: Int) {
  proved require start < @ranks.size and rank > @ranks[start]
  claim @inner == old @inner and @ranks[start] >= rank
  claim every node: Node {
    (old self).reaches(start, node) or @ranks.get(node) == (old @ranks).get(node)
  }

  // Going by the old ranks, a node comes after all that can push it, so it only moves once.
  var needed = Map<Node, Int>(), pending = Heap<(Int, Node)>()
  needed[start] = rank
  pending.push((@ranks[start], start), (a, b) => a < b)
  while pending.pop((a, b) => a < b) is some((_, node)) {
    invariant @ranks.size == old @ranks.size and every each in @ranks { each >= 0 }
    invariant every each: Node {
      (old self).reaches(start, each) or @ranks.get(each) == (old @ranks).get(each)
    }

    invariant will_be_below(@ranks, needed, start, rank - 1)
    invariant every each, least in needed {
      each < @ranks.size and least > @ranks[each] and (old self).reaches(start, each)
    }

    invariant every each, _ in needed { pending.items().has((@ranks[each], each)) }
    invariant every from in 0..@ranks.size {
      every to in @inner[from] { will_be_below(@ranks, needed, to, @ranks[from]) }
    }

    @ranks[node] = needed.swap_remove(node) else panic("a pending node has a rank to move to")
    for at, next in @inner[node] {
      invariant will_be_below(@ranks, needed, start, rank - 1)
      invariant every each, least in needed {
        each < @ranks.size and least > @ranks[each] and (old self).reaches(start, each)
      }

      invariant every each, _ in needed { pending.items().has((@ranks[each], each)) }
      invariant every from in 0..@ranks.size {
        from == node or every to in @inner[from] { will_be_below(@ranks, needed, to, @ranks[from]) }
      }

      invariant every to in @inner[node][..at] { will_be_below(@ranks, needed, to, @ranks[node]) }

      prove (old self).honors(node, next) and (old self).reaches(start, next)
      if @ranks[next] > @ranks[node] { continue }
      if not needed.has(next) { pending.push((@ranks[next], next), (a, b) => a < b) }
      edit least = needed.get_or_insert(next, 0)
      least = max(least, @ranks[node] + 1)
    }
  }
}

spec fn is_on_circle(arrows: [Ends], from: Node, to: Node) -> Bool {
  any length: Int { has_chain(arrows, to, from, length) }
}

// Honors the arrow, unless it would close a circle.
fn Ranking.offer(edit self, from: Node, to: Node) {
  claim from < @ranks.size and @ranks.size == old @ranks.size
  claim every outer: Node {
    every node: Node {
      @honors(outer, node)
        == ((old self).honors(outer, node)
          or (outer == from and node == to and not (old self).reaches(to, from)))
    }
  }

  proof chains_lead_down(self, to, from)
  if @ranks[from] >= @ranks[to] {
    if from == to or @leads(to, from) { return }
    @push_down(to, @ranks[from] + 1)
  }

  @inner[from].push(to)
}

proof fn chains_lead_down(ranking: Ranking, from: Node, to: Node) {
  claim if from != to and ranking.reaches(from, to) {
    (ranking.ranks.get(from) else 0) < (ranking.ranks.get(to) else 0)
  }

  decreases ranking.ranks.get(to) else 0

  prove every last: Node {
    if ranking.honors(last, to) and ranking.reaches(from, last) {
      (ranking.ranks.get(from) else 0) < ranking.ranks[to]
    }
  } by {
    chains_lead_down(ranking, from, last)
  }
}

// An outer node is ranked above its inner nodes, unless they're on a circle together.
pub spec fn Ranking.agrees_with(self, locks: Locks, arrows: [Ends]) -> Bool {
  every ends in arrows {
    locks.is_inside(ends)
      or is_on_circle(arrows, ends.0, ends.1)
      or (@ranks.get(ends.0) is some(outer) and @ranks.get(ends.1) is some(inner) and outer < inner)
  }
}

// Only the arrows in `shown` count. A class is ranked as one lock, so those inside it move nothing.
pub fn rank(locks: Locks, arrows: Arrows, shown: [Ends]) -> Ranking {
  claim result.agrees_with(locks, shown)

  // No arrow is made up.
  claim result.honors_only(shown)

  count = locks.node_count()
  var ranking = Ranking { ranks: List.filled(count, 0), inner: List.filled(count, []) }
  ranked = shown.filter(ends => not locks.is_inside(ends))
  commonest = ranked.sorted_by(ends => -arrows.by_ends[ends].count)
  for at, (from, to) in commonest {
    invariant every ends in commonest[..at] {
      ranking.honors(ends.0, ends.1) or is_on_circle(shown, ends.0, ends.1)
    }

    spec before = ranking
    ranking.offer(from, to)
    proof honored_chain_is_real(before, shown, to, from, before.ranks[from])
  }

  ranking
}

pub fn Ranking.points_down(self, ends: Ends) -> Bool { @ranks[ends.0] < @ranks[ends.1] }

// How many ranks lie between an arrow's ends.
pub fn Ranking.ranks_passed(self, ends: Ends) -> Size {
  max((@ranks[ends.0] - @ranks[ends.1]).abs() - 1, 0)
}

// The nodes that are inside this one with no other node ranked in between. Its other honored
// arrows follow from a chain of these.
pub fn Ranking.directly_inside(self, outer: Node) -> List<Node> {
  deepest = @inner[outer].map(node => @ranks[node]).max() else return []
  var implied = Set<Node>(), pending = copy @inner[outer]
  while pending.pop() is some(node) {
    for next in @inner[node] {
      if @ranks[next] <= deepest and implied.add(next) { pending.push(next) }
    }
  }

  @inner[outer].filter(node => not implied.has(node))
}
