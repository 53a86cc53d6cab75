// Finds the short circles in a graph of locks.
import graph { Graph }
import ./arrows { Ends }
import ./held { Lock }

pub type Length = Int where it >= 1, "must be at least 1"

pub fn graph_of(lock_count: Size, edges: [Ends]) -> Graph {
  pairs = edges.map(((from, to)) => (Int(from), Int(to)))
  Graph.from_edges(lock_count, pairs) else panic("an arrow's locks are numbered by its trace")
}

// How many arrows it takes to get to `goal` from each lock, for those that need at most `limit`.
fn distances_to(goal: Lock, backward: Graph, is_done: [Bool], limit: Int) -> Map<Lock, Int> {
  var distances = Map<Lock, Int>(), next = 0
  distances[goal] = 0
  while next < distances.size and distances.value_at(next) < limit {
    distance = distances.value_at(next) + 1
    for lock in backward.successors(distances.key_at(next)) {
      if not is_done[lock] and not distances.has(lock) { distances[lock] = distance }
    }

    next += 1
  }

  distances
}

// Calls `visit` once with the arrows of each circle that has at most `max_length` locks.
pub fn each_circle(forward: Graph, max_length: Length, visit: fn([Ends])) {
  backward = forward.reversed()
  var is_done = List.filled(forward.node_count, false)
  var is_on_path = List.filled(forward.node_count, false)

  // Each lock is dropped once its circles are found, so it pays to begin with the busiest.
  var starts = List.filled_by(forward.node_count, lock => Lock(lock))
  starts.sort_by_int(lock => -(forward.successors(lock).size + backward.successors(lock).size))

  for start in starts {
    distances = distances_to(start, backward, is_done, max_length - 1)

    // A depth-first search. `tried` counts the arrows that were tried from each lock on the path.
    var path = List<Ends>(), tried: List<Int> = [0]
    while not tried.is_empty() {
      from = path.last()?.1 else start
      if forward.successors(from).get(tried[path.size]) is some(next) {
        tried[path.size] += 1
        to = Lock(next)
        if to == start {
          path.push((from, to))
          visit(path)
          _ = path.pop()
        } else if not is_on_path[to]
            and distances.get(to) is some(left)
            and path.size + left < max_length {
          path.push((from, to))
          tried.push(0)
          is_on_path[to] = true
        }
      } else {
        is_on_path[from] = false
        _ = path.pop()
        _ = tried.pop()
      }
    }

    is_done[start] = true
  }
}
