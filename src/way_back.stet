// A breadth-first search for the locks that are near enough to a start to be on a short circle with
// it.
import ./held { Lock }
import ./walk { Links, is_link, is_near }

// Whether each lock that leads to this one is done, or has a distance that's at most one greater.
spec fn is_relaxed(
  distances: Map<Lock, Int>,
  backward: Links,
  is_done: [Bool],
  lock: Lock,
  distance: Int,
) -> Bool {
  every from: Lock {
    if is_link(backward, (lock, from)) {
      is_done.get(from) == true or is_near(distances, from, distance + 2)
    }
  }
}

pub spec fn are_distances(
  distances: Map<Lock, Int>,
  goal: Lock,
  backward: Links,
  is_done: [Bool],
  limit: Int,
) -> Bool {
  distances.get(goal) == 0 and every lock, distance in distances {
    (lock == goal or distance > 0)
      and (distance >= limit or is_relaxed(distances, backward, is_done, lock, distance))
  }
}

// How many arrows it takes to get to `goal` from each lock, for those that need at most `limit`.
pub fn distances_to(goal: Lock, backward: Links, is_done: [Bool], limit: Int) -> Map<Lock, Int> {
  claim are_distances(result, goal, backward, is_done, limit)
  claim every lock, _ in result { lock == goal or is_done.get(lock) == false }

  var distances = Map<Lock, Int>(), next = 0
  distances[goal] = 0
  while next < distances.size and distances.value_at(next) < limit {
    // The map is also the queue, and `next` is its front.
    invariant 0 <= next <= distances.size and is_queue(distances, goal)

    invariant every at in 0..next {
      is_relaxed(distances, backward, is_done, distances.key_at(at), distances.value_at(at))
    }

    enqueue(
      edit distances,
      proof_only(goal),
      backward[distances.key_at(next)],
      is_done,
      distances.value_at(next) + 1,
    )
    next += 1
  }

  distances
}

spec fn is_queue(distances: Map<Lock, Int>, goal: Lock) -> Bool {
  distances.get(goal) == 0
    and (every lock, distance in distances { lock == goal or distance > 0 })
    and every at in 0..distances.size {
      every before in 0..at { distances.value_at(before) <= distances.value_at(at) }
    }
}

// Whether the only change is that some locks were added at the end, with this distance.
spec fn has_grown(distances: Map<Lock, Int>, earlier: Map<Lock, Int>, distance: Int) -> Bool {
  distances.size >= earlier.size
    and (every lock, known in earlier { distances.get(lock) == known })
    and (every at in 0..earlier.size {
      distances.key_at(at) == earlier.key_at(at) and distances.value_at(at) == earlier.value_at(at)
    })
    and every at in earlier.size..distances.size { distances.value_at(at) == distance }
}

fn enqueue(
  edit distances: Map<Lock, Int>,
  goal: ProofOnly<Lock>,
  locks: Set<Lock>,
  is_done: [Bool],
  distance: Int,
) {
  proved require is_queue(distances, goal) and distance > 0
  proved require every at in 0..distances.size { distances.value_at(at) <= distance }
  claim is_queue(distances, goal) and has_grown(distances, old distances, distance)
  claim every lock, _ in distances { (old distances).has(lock) or is_done.get(lock) == false }
  claim every lock in locks {
    is_done.get(lock) == true or is_near(distances, lock, distance + 1)
  }

  for lock in locks {
    invariant has_grown(distances, old distances, distance)

    if not is_done[lock] and not distances.has(lock) { distances[lock] = distance }
  }
}
