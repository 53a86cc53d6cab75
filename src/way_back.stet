// A breadth-first search for the nodes that are near enough to a start to be on a short circle with
// it.
import ./locks { Node }
import ./walk { Links, is_link, is_near }

// Whether each node that leads to this one is done, or has a distance that's at most one greater.
spec fn is_relaxed(
  distances: Map<Node, Int>,
  backward: Links,
  is_done: [Bool],
  node: Node,
  distance: Int,
) -> Bool {
  every from: Node {
    if is_link(backward, (node, from)) {
      is_done.get(from) == true or is_near(distances, from, distance + 2)
    }
  }
}

pub spec fn are_distances(
  distances: Map<Node, Int>,
  goal: Node,
  backward: Links,
  is_done: [Bool],
  limit: Int,
) -> Bool {
  distances.get(goal) == 0 and every node, distance in distances {
    (node == goal or distance > 0)
      and (distance >= limit or is_relaxed(distances, backward, is_done, node, distance))
  }
}

// How many arrows it takes to get to `goal` from each node, for those that need at most `limit`.
pub fn distances_to(goal: Node, backward: Links, is_done: [Bool], limit: Int) -> Map<Node, Int> {
  claim are_distances(result, goal, backward, is_done, limit)
  claim every node, _ in result { node == goal or is_done.get(node) == false }

  var distances = Map<Node, Int>(), next = 0
  distances[goal] = 0
  while next < distances.size and distances.value_at(next) < limit {
    // The map is also the queue, and `next` is its front.
    invariant 0 <= next <= distances.size and is_queue(distances, goal)

    invariant every at in 0..next {
      is_relaxed(distances, backward, is_done, distances.key_at(at), distances.value_at(at))
    }

    enqueue(
      edit distances,
      proof_only(goal),
      backward[distances.key_at(next)],
      is_done,
      distances.value_at(next) + 1,
    )
    next += 1
  }

  distances
}

spec fn is_queue(distances: Map<Node, Int>, goal: Node) -> Bool {
  distances.get(goal) == 0
    and (every node, distance in distances { node == goal or distance > 0 })
    and every at in 0..distances.size {
      every before in 0..at { distances.value_at(before) <= distances.value_at(at) }
    }
}

// Whether the only change is that some nodes were added at the end, with this distance.
spec fn has_grown(distances: Map<Node, Int>, earlier: Map<Node, Int>, distance: Int) -> Bool {
  distances.size >= earlier.size
    and (every node, known in earlier { distances.get(node) == known })
    and (every at in 0..earlier.size {
      distances.key_at(at) == earlier.key_at(at) and distances.value_at(at) == earlier.value_at(at)
    })
    and every at in earlier.size..distances.size { distances.value_at(at) == distance }
}

fn enqueue(
  edit distances: Map<Node, Int>,
  goal: ProofOnly<Node>,
  nodes: Set<Node>,
  is_done: [Bool],
  distance: Int,
) {
  proved require is_queue(distances, goal) and distance > 0
  proved require every at in 0..distances.size { distances.value_at(at) <= distance }
  claim is_queue(distances, goal) and has_grown(distances, old distances, distance)
  claim every node, _ in distances { (old distances).has(node) or is_done.get(node) == false }
  claim every node in nodes {
    is_done.get(node) == true or is_near(distances, node, distance + 1)
  }

  for node in nodes {
    invariant has_grown(distances, old distances, distance)

    if not is_done[node] and not distances.has(node) { distances[node] = distance }
  }
}
