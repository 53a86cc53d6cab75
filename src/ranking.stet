// Ranks the locks from outermost, which is rank 0, to innermost.
//
// No ranking can agree with all of a circle's arrows. The commonest arrows are honored first, so
// the one that's left pointing upward is the rarest, which is usually the mistake.
import ./arrows { Arrows }
import ./held { Lock }

// `inner` has the arrows that were honored, and each of them leads to a greater rank.
pub type Ranking { pub readonly ranks: List<Int>, pub readonly inner: List<List<Lock>> }

// Whether honored arrows lead from one lock to the other.
fn Ranking.leads(self, from: Lock, to: Lock) -> Bool {
  var seen = Set.of([from]), pending: List<Lock> = [from]
  while pending.pop() is some(lock) {
    for next in @inner[lock] {
      if next == to { return true }
      if @ranks[next] < @ranks[to] and seen.add(next) { pending.push(next) }
    }
  }

  false
}

// Moves a lock down to `rank`, and the locks inside it as far as they then have to go.
fn Ranking.push_down(edit self, start: Lock, rank: Int) {
  // Going by the old ranks, a lock comes after all that can push it, so it only moves once.
  var needed = Map.of_pairs([(start, rank)]), pending = Heap<(Int, Lock)>()
  pending.push((@ranks[start], start), (a, b) => a < b)
  while pending.pop((a, b) => a < b) is some((_, lock)) {
    @ranks[lock] = needed[lock]
    for next in @inner[lock] {
      if @ranks[next] > @ranks[lock] { continue }
      if not needed.has(next) { pending.push((@ranks[next], next), (a, b) => a < b) }
      edit least = needed.get_or_insert(next, 0)
      least = max(least, @ranks[lock] + 1)
    }
  }
}

pub fn rank(lock_count: Size, arrows: Arrows) -> Ranking {
  var ranking = Ranking { ranks: List.filled(lock_count, 0), inner: List.filled(lock_count, []) }
  for (from, to) in arrows.by_ends.keys().sorted_by(ends => -arrows.by_ends[ends].count) {
    if ranking.ranks[from] >= ranking.ranks[to] {
      if from == to or ranking.leads(to, from) { continue }
      ranking.push_down(to, ranking.ranks[from] + 1)
    }

    ranking.inner[from].push(to)
  }

  ranking
}

// The locks that are inside this one with no other lock ranked in between. Its other honored
// arrows follow from a chain of these.
pub fn Ranking.directly_inside(self, outer: Lock) -> List<Lock> {
  deepest = @inner[outer].map(lock => @ranks[lock]).max() else return []
  var implied = Set<Lock>(), pending = copy @inner[outer]
  while pending.pop() is some(lock) {
    for next in @inner[lock] {
      if @ranks[next] <= deepest and implied.add(next) { pending.push(next) }
    }
  }

  @inner[outer].filter(lock => not implied.has(lock))
}
