// An arrow from one lock to another says that a task held the first while it waited for the second.
// A class stands in for its locks, except in an arrow between two of them.
import ./held { Citation, Held, Take }
import ./locks { Lock, Node }

// A take that could have waited, with what its task held just before. Sightings share their Held.
pub data Sighting { taken: Frozen<Take>, held: Frozen<Held> }

// The arrow that this take makes from one held lock, if any. A task that asks again for a lock of
// its own is waiting for itself, whatever else it holds, so that's only an arrow to itself.
pub spec fn Sighting.arrow_from(self, lock: Lock) -> Ends? {
  hold = try @held.holds.get(lock)
  if lock == @taken.lock { return (lock, lock) }
  if @held.holds.has(@taken.lock) { return none }
  if hold.since.group == @taken.group {
    (lock, @taken.lock)
  } else {
    (hold.since.group, @taken.group)
  }
}

// Whether this is an occurrence of the arrow.
pub spec fn Sighting.shows(self, ends: Ends) -> Bool {
  any lock: Lock { @arrow_from(lock) == ends }
}

pub fn Sighting.is_under(self, guard: Lock) -> Bool { @held.has_in_mode(guard, :exclusive) }

// What was held in one of the recorded sightings, which are numbered from 0.
pub data Snapshot { number: Int, held: Frozen<Held> }

spec fn Snapshot.is_from(self, seen: [Sighting]) -> Bool {
  0 <= @number < seen.size and identical(seen[@number].held, @held)
}

// A guard is a lock that was held exclusively in every occurrence. The witnesses are the first
// occurrence, and each later one that ruled out a guard, so they alone say which guards are left.
pub data Arrow { count: Int, witnesses: List<Sighting>, latest: Snapshot } where witnesses.size > 0

pub fn Arrow.first(self) -> read Sighting { @witnesses[0] }

// The two lines that an arrow cites are those of its first occurrence. On this one, the task took
// what it held of `from`, which is the arrow's first end.
pub fn Arrow.holding_line(self, from: Node) -> Citation { @first().held.longest(from).line }

// On this one, it asked for the second end. The picture tags the arrow with its number.
pub fn Arrow.taking_line(self) -> read Citation { @first().taken.line }

pub fn Arrow.has_guard(self, guard: Lock) -> Bool { @witnesses.all(each => each.is_under(guard)) }

// The locks that were held exclusively in the sighting numbered `since`, and aren't now. An arrow
// that last occurred then can lose no other guards. A take's arrows mostly last occurred together,
// so they share this list, or a task that holds n locks would need n * n steps for each take.
data Dropped { since: Int = -1, locks: List<Lock> = [] }

spec fn Dropped.is_complete(self, seen: [Sighting], sighting: Sighting) -> Bool {
  earlier = seen.get(@since) else return true
  every lock: Lock {
    if earlier.is_under(lock) and not sighting.is_under(lock) { @locks.has(lock) }
  }
}

fn Dropped.between(earlier: Snapshot, sighting: Sighting) -> Dropped {
  claim result.since == earlier.number and every lock: Lock {
    result.locks.has(lock)
      == (earlier.held.has_in_mode(lock, :exclusive) and not sighting.is_under(lock))
  }

  var locks = List<Lock>()
  for lock, hold in earlier.held.holds {
    if hold.since.mode is :exclusive and not sighting.is_under(lock) { locks.push(lock) }
  }

  Dropped { since: earlier.number, locks }
}

fn Arrow.add(edit self, sighting: Sighting, number: Int, dropped: [Lock]) {
  proved require every guard: Lock {
    if @has_guard(guard) and not sighting.is_under(guard) { dropped.has(guard) }
  }

  claim identical(@latest, Snapshot { number, held: sighting.held })
  claim every guard: Lock {
    @has_guard(guard) == ((old self).has_guard(guard) and sighting.is_under(guard))
  }

  claim identical(@witnesses, old @witnesses) or identical(@witnesses, old @witnesses + [sighting])

  @count += 1
  @latest = Snapshot { number, held: sighting.held }
  if dropped.any(lock => @has_guard(lock)) { @witnesses.push(sighting) }
}

// The two ends of an arrow: the node that was held, and the one that was taken.
pub type Ends = (Node, Node)

// The arrows, in the order that they first occurred. `seen` is every sighting that was recorded.
pub type Arrows {
  pub readonly by_ends: Map<Ends, Arrow> = Map(),
  pub readonly seen: ProofOnly<List<Sighting>> = proof_only([]),
  seen_count: Int = 0,
}
  // What an arrow cites was recorded, and is an occurrence of that arrow.
  claim cites_only(@by_ends, @seen)

  // No occurrence is left out, and none lacks one of its arrow's guards.
  claim every sighting in @seen { is_covered(@by_ends, sighting) }

  // An arrow's snapshot is of a recorded sighting, which was under all of its guards.
  claim @seen_count == @seen.size and has_true_snapshots(@by_ends, @seen)

spec fn has_true_snapshots(by_ends: Map<Ends, Arrow>, seen: [Sighting]) -> Bool {
  every _, arrow in by_ends {
    arrow.latest.is_from(seen) and every guard: Lock {
      if arrow.has_guard(guard) { arrow.latest.held.has_in_mode(guard, :exclusive) }
    }
  }
}

spec fn cites_only(by_ends: Map<Ends, Arrow>, seen: [Sighting]) -> Bool {
  every ends, arrow in by_ends {
    every witness in arrow.witnesses {
      witness.shows(ends) and any sighting in seen { identical(sighting, witness) }
    }
  }
}

spec fn is_covered(by_ends: Map<Ends, Arrow>, sighting: Sighting) -> Bool {
  every from: Lock {
    if sighting.arrow_from(from) is some(ends) { covers(by_ends, ends, sighting) }
  }
}

spec fn covers(by_ends: Map<Ends, Arrow>, ends: Ends, sighting: Sighting) -> Bool {
  by_ends.get(ends) is some(arrow) and every guard: Lock {
    if arrow.has_guard(guard) { sighting.is_under(guard) }
  }
}

pub fn Arrows.new() -> Arrows { Arrows {} }

// This runs for each lock that's held at each take.
inline fn add_one(
  edit by_ends: Map<Ends, Arrow>,
  ends: Ends,
  sighting: Sighting,
  number: Int,
  edit dropped: Dropped,
  earlier: ProofOnly<List<Sighting>>,
) {
  proved require sighting.shows(ends)
  proved require cites_only(by_ends, earlier + [sighting])
  proved require every other in earlier { is_covered(by_ends, other) }
  proved require number == earlier.size and has_true_snapshots(by_ends, earlier + [sighting])
  proved require dropped.is_complete(earlier + [sighting], sighting)
  claim has_true_snapshots(by_ends, earlier + [sighting])
  claim dropped.is_complete(earlier + [sighting], sighting)
  claim cites_only(by_ends, earlier + [sighting])
  claim every other in earlier { is_covered(by_ends, other) }
  claim covers(by_ends, ends, sighting)
  claim every other: Ends {
    if covers(old by_ends, other, sighting) { covers(by_ends, other, sighting) }
  }

  if edit by_ends.get(ends) is some(arrow) {
    // A take is one occurrence, however many locks of a class were held.
    if arrow.latest.number == number { return }
    if dropped.since != arrow.latest.number { dropped = Dropped.between(arrow.latest, sighting) }
    arrow.add(sighting, number, dropped.locks)
  } else {
    latest = Snapshot { number, held: sighting.held }
    by_ends[ends] = Arrow { count: 1, witnesses: [sighting], latest }
  }
}

pub fn Arrows.record(edit self, sighting: Sighting) {
  claim identical(@seen, old @seen + [sighting])

  // The arrows inside a class last occurred when this lock was taken, and the others when any of
  // its class was, so each kind shares a list of its own.
  var inside = Dropped {}, across = Dropped {}
  (to, group) = (sighting.taken.lock, sighting.taken.group)
  if sighting.held.has(to) {
    add_one(edit @by_ends, (to, to), sighting, @seen_count, edit inside, @seen)
  } else {
    for from, hold in sighting.held.holds {
      // The arrows count this sighting as recorded, though `seen` only gets it at the end.
      invariant cites_only(@by_ends, @seen + [sighting])
      invariant has_true_snapshots(@by_ends, @seen + [sighting])
      invariant inside.is_complete(@seen + [sighting], sighting)
      invariant across.is_complete(@seen + [sighting], sighting)
      invariant every lock: Lock {
        if sighting.arrow_from(lock) is some(done) and not _rest.has(lock) {
          covers(@by_ends, done, sighting)
        }
      }

      is_inside = hold.since.group == group
      ends = if is_inside { (from, to) } else { (hold.since.group, group) }
      prove sighting.arrow_from(from) == ends
      edit dropped = if is_inside { inside } else { across }
      add_one(edit @by_ends, ends, sighting, @seen_count, edit dropped, @seen)
    }
  }

  @seen = proof_only(@seen + [sighting])
  @seen_count += 1
}
