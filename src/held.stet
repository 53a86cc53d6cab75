// The locks that one task holds.
import ./locks { Group, Lock, Node }
import ./log { Mode }

// Tasks are numbered from 0, in the order that the log first names them.
pub type Task = Size

// A line of the log. The first line is number 1.
pub data Citation { number: Int, text: Text }

pub data Take { task: Task, lock: Lock, group: Group, mode: Mode, line: Citation }

// `depth` counts the takes that haven't been released, of which `since` was the first.
pub data Hold { since: Frozen<Take>, depth: Int } where depth >= 1

// This isn't a stack, so the order of the releases can't matter.
pub type Held { pub readonly holds: Map<Lock, Hold> = Map() }
  claim every lock, hold in @holds { hold.since.lock == lock }

pub fn Held.new() -> Held { Held {} }

pub fn Held.has(self, lock: Lock) -> Bool { @holds.has(lock) }

pub fn Held.has_in_mode(self, lock: Lock, mode: Mode) -> Bool {
  @holds.get(lock) is some(hold) and hold.since.mode == mode
}

// The take by which it holds this lock, or the lock of this class that it has held longest.
pub fn Held.longest(self, node: Node) -> Frozen<Take> {
  claim @holds.get(result.lock)?.since == result
  claim if @has(node) {
    result.lock == node
  } else {
    result.group == node and every _, hold in @holds {
      if hold.since.group == node { result.line.number <= hold.since.line.number }
    }
  }

  if @holds.get(node) is some(hold) { return hold.since }
  members = @holds.values().filter(hold => hold.since.group == node)
  members.min_by(hold => hold.since.line.number)?.since else panic("it holds one of the class")
}

spec fn Held.depth(self, lock: Lock) -> Int { @holds.get(lock)?.depth else 0 }

pub fn Held.add(edit self, latest: Frozen<Take>) {
  claim @depth(latest.lock) == (old self).depth(latest.lock) + 1
  claim @holds[latest.lock].since == ((old @holds).get(latest.lock)?.since else latest)
  claim every other: Lock {
    other == latest.lock or @holds.get(other) == (old @holds).get(other)
  }

  if edit @holds.get(latest.lock) is some(hold) {
    hold.depth += 1
  } else {
    @holds[latest.lock] = Hold { since: latest, depth: 1 }
  }
}

// Undoes one take of the lock. Returns false if the task doesn't hold it.
pub fn Held.release(edit self, lock: Lock) -> Bool {
  claim result == (old self).has(lock)
  claim @depth(lock) == max((old self).depth(lock) - 1, 0)
  claim if @has(lock) { @holds[lock].since == (old @holds)[lock].since }

  // Every other lock stays held, as deeply, by the same line and in the same mode.
  claim every other: Lock {
    other == lock or @holds.get(other) == (old @holds).get(other)
  }

  edit hold = @holds.get(lock) else return false
  if hold.depth > 1 { hold.depth -= 1 } else { @holds.swap_remove(lock) }
  true
}
