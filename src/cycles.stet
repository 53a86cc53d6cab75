// Finds the short circles in a graph of locks.
import graph { Graph }
import ./arrows { Ends }
import ./held { Lock }
import ./walk { Links, Walk, is_link }

pub type Length = Int where it >= 1, "must be at least 1"

pub fn graph_of(lock_count: Size, edges: [Ends]) -> Graph {
  pairs = edges.map(((from, to)) => (Int(from), Int(to)))
  Graph.from_edges(lock_count, pairs) else panic("an arrow's locks are numbered by its trace")
}

fn links_of(lock_count: Size, edges: [Ends]) -> Links {
  claim result.size == lock_count and every ends: Ends { is_link(result, ends) == edges.has(ends) }

  var links: Links = List.filled(lock_count, Set())
  for at, (from, to) in edges {
    invariant links.size == lock_count
      and every ends: Ends { is_link(links, ends) == edges[..at].has(ends) }

    links[from].add(to)
  }

  links
}

// How many arrows it takes to get to `goal` from each lock, for those that need at most `limit`.
fn distances_to(goal: Lock, backward: Links, is_done: [Bool], limit: Int) -> Map<Lock, Int> {
  var distances = Map<Lock, Int>(), next = 0
  distances[goal] = 0
  while next < distances.size and distances.value_at(next) < limit {
    distance = distances.value_at(next) + 1
    for lock in backward[distances.key_at(next)] {
      if not is_done[lock] and not distances.has(lock) { distances[lock] = distance }
    }

    next += 1
  }

  distances
}

// Calls `visit` once with the arrows of each circle that has at most `max_length` locks.
pub fn each_circle(lock_count: Size, edges: [Ends], max_length: Length, visit: fn([Ends])) {
  backward = links_of(lock_count, edges.map(((from, to)) => (to, from)))
  var current = Walk.new(links_of(lock_count, edges), max_length)
  var is_done = List.filled(lock_count, false)

  // Each lock is dropped once its circles are found, so it pays to begin with the busiest.
  var starts = List.filled_by(lock_count, lock => Lock(lock))
  starts.sort_by_int(lock => -(current.links[lock].size + backward[lock].size))

  for start in starts {
    invariant current.is_over()

    current.restart(start, distances_to(start, backward, is_done, max_length - 1))
    while not current.is_over() {
      if current.step() { visit(current.circle) }
    }

    is_done[start] = true
  }
}
