// Checks whether each lock really keeps other tasks out. A lost line, a semaphore or a name that
// several locks share can make a lock seem held when it protects nothing.
//
// A take may be logged before the task waits, so the task only counts as a holder once it has gone
// on to its next event. A try-lock is only logged once it has been won, so it counts at once.
import ./held { Citation, Take, Task }
import ./history {
  Entry, Turn, awaited, holding, is_doubtful, is_misuse, is_shut_out, is_take_of, shows_overlap,
  was_taken,
}
import ./locks { Lock }
import ./log { Mode }

pub type Reason =
  | overlap(other_line: Int)  // Another task held it too, and they weren't both sharing it.
  | retaken                   // Its holder took it again.
  | stray_release             // It was taken earlier, but not by the task that released it.

pub data Doubt { line: Citation, reason: Reason }

// `inherited` has the doubts that earlier boots raised.
pub type Audit {
  pub readonly doubts: Map<Lock, Doubt> = Map(),  // The first doubt about each lock.
  pub readonly inherited: ProofOnly<Map<Lock, Doubt>> = proof_only(Map()),
  waiting: Map<Task, Frozen<Take>> = Map(),
  holders: Map<Lock, Map<Task, Frozen<Take>>> = Map(),  // It has every lock taken in this boot.
}
  claim every lock: Lock {
    every task: Task {
      if @holder(task, lock) is some(taken) and @has_rival(task, lock, taken.mode) {
        @doubts.has(lock)
      }
    }
  }

spec fn Audit.holder(self, task: Task, lock: Lock) -> Take? {
  (try (try @holders.get(lock)).get(task)).value
}

spec fn Audit.has_rival(self, task: Task, lock: Lock, mode: Mode) -> Bool {
  any other: Task {
    other != task
      and @holder(other, lock) is some(rival)
      and (mode is :exclusive or rival.mode is :exclusive)
  }
}

// Whether it knows just who is waiting and who is holding after these events. `active` is a task
// that has gone on to its next event since.
spec fn Audit.agrees_with(self, events: [Entry], active: Task?) -> Bool {
  (every lock: Lock { @holders.has(lock) == was_taken(events, lock) })
    and (every task: Task {
      every lock: Lock { @agrees_on(events, active, task, lock) }
    })
}

spec fn Audit.agrees_on(self, events: [Entry], active: Task?, task: Task, lock: Lock) -> Bool {
  is_waiting = active != task and awaited(events, task) == lock
  if is_waiting != (@waiting.get(task)?.lock == lock) { return false }

  hold = holding(events, task, lock) else return not is_waiting and @holder(task, lock) is none
  if is_waiting {
    @holder(task, lock) is none
      and @waiting.get(task) is some(taken)
      and is_take_of(taken.value, hold.since)
  } else {
    @holder(task, lock) is some(taken) and is_take_of(taken, hold.since)
  }
}

// Whether it's up to date with this boot's events, and has added just the doubts that they raise.
pub spec fn Audit.matches(self, events: [Entry]) -> Bool {
  opaque
  @agrees_with(events, none) and every lock: Lock {
    @doubts.has(lock) == (@inherited.has(lock) or is_doubtful(events, lock))
  }
}

// Whether it knows that the turn's task has gone on, but not yet what it did.
pub spec fn Audit.has_begun(self, turn: Turn) -> Bool {
  opaque
  task = turn.event.task
  not @waiting.has(task) and @agrees_with(turn.earlier, task) and every lock: Lock {
    @doubts.has(lock)
      == (@inherited.has(lock)
        or is_doubtful(turn.earlier, lock)
        or (holding(turn.earlier, task, lock) is not none
          and shows_overlap(turn.earlier, turn.event, lock)))
  }
}

proof fn rivals_match_log(audit: Audit, events: [Entry], task: Task, lock: Lock, mode: Mode) {
  require audit.agrees_with(events, none) or audit.agrees_with(events, task)
  claim audit.has_rival(task, lock, mode) == is_shut_out(events, task, lock, mode)
}

pub fn Audit.new() -> Audit {
  claim result.matches([]) and result.inherited.is_empty()

  Audit {}
}

// Only the doubts outlast a boot. A task that was still waiting never won its lock.
pub fn Audit.reboot(edit self) {
  claim @matches([]) and identical(@inherited, old @doubts)

  @inherited = proof_only(@doubts)
  @waiting = Map()
  @holders = Map()
}

fn Audit.doubt(edit self, lock: Lock, line: Citation, reason: Reason) {
  if not @doubts.has(lock) { @doubts[lock] = Doubt { line, reason } }
}

// Counts the task as holding any lock that it was waiting for.
fn Audit.settle(edit self, task: Task) {
  claim every other: Task {
    @waiting.get(other) == if other == task { none } else { (old @waiting).get(other) }
  }

  claim every lock: Lock { @holders.has(lock) == (old @holders).has(lock) }
  claim every lock: Lock {
    every other: Task {
      if other == task and (old @waiting).get(task) is some(won) and won.lock == lock {
        @holder(other, lock) == won.value
      } else {
        @holder(other, lock) == (old self).holder(other, lock)
      }
    }
  }

  claim every lock: Lock {
    if (old @waiting).get(task) is some(won) and won.lock == lock {
      (old self).holder(task, lock) is not none
        or @doubts.has(lock)
          == ((old @doubts).has(lock) or (old self).has_rival(task, lock, won.mode))
    } else {
      @doubts.has(lock) == (old @doubts).has(lock)
    }
  }

  taken = @waiting.swap_remove(task) else return

  // Until the lock is doubted, its holders all have one mode, so any one speaks for the rest.
  if not @holders[taken.lock].is_empty() {
    other = @holders[taken.lock].value_at(0)
    if taken.mode is :exclusive or other.mode is :exclusive {
      @doubt(taken.lock, taken.line, :overlap(other.line.number))
    }
  }

  @holders[taken.lock][task] = taken
}

// Call this first for each of a task's events.
pub fn Audit.goes_on(edit self, task: Task, turn: ProofOnly<Turn>) {
  proved require @matches(turn.earlier) and turn.event.task == task
  claim @has_begun(turn)

  prove every lock: Lock {
    every mode: Mode {
      @has_rival(task, lock, mode) == is_shut_out(turn.earlier, task, lock, mode)
    }
  } by {
    rivals_match_log(self, turn.earlier, task, lock, mode)
  }

  @settle(task)
}

// There's nothing more to do for a re-entry, or a release that leaves the lock held.
pub proof fn keeps_holding(audit: Audit, turn: Turn) {
  require audit.has_begun(turn)
  claim if turn.was_held() and turn.is_held() and not is_misuse(turn.earlier, turn.event) {
    audit.matches(turn.events())
  }

  history.turn_is_local(turn)
}

pub fn Audit.takes(edit self, taken: Frozen<Take>, can_wait: Bool, turn: ProofOnly<Turn>) {
  proved require @has_begun(turn) and not turn.was_held()
  proved require is_take_of(taken.value, turn.event)
    and turn.event.action == :acquire(taken.mode, can_wait)
  claim @matches(turn.events())

  proof history.turn_is_local(turn)
  if not @holders.has(taken.lock) { @holders[taken.lock] = Map() }
  @waiting[taken.task] = taken
  prove every lock: Lock {
    every task: Task { @holder(task, lock) == (old self).holder(task, lock) }
  }

  prove @has_rival(taken.task, taken.lock, taken.mode)
      == is_shut_out(turn.earlier, taken.task, taken.lock, taken.mode) by {
    rivals_match_log(old self, turn.earlier, taken.task, taken.lock, taken.mode)
  }

  if not can_wait { @settle(taken.task) }
}

pub fn Audit.retakes(edit self, taken: Take, turn: ProofOnly<Turn>) {
  proved require @has_begun(turn)
    and is_take_of(taken, turn.event)
    and is_misuse(turn.earlier, turn.event)
  claim @matches(turn.events())

  proof history.turn_is_local(turn)
  @doubt(taken.lock, taken.line, :retaken)
}

pub fn Audit.lets_go(edit self, task: Task, lock: Lock, turn: ProofOnly<Turn>) {
  proved require @has_begun(turn) and turn.event.task == task and turn.event.lock == lock
  proved require turn.event.action is :release and turn.was_held() and not turn.is_held()
  claim @matches(turn.events())

  proof history.turn_is_local(turn)
  @holders[lock].swap_remove(task)
  prove every each: Lock {
    every other: Task {
      @holder(other, each)
        == if other == task and each == lock { none } else { (old self).holder(other, each) }
    }
  }
}

// Before a lock's first take, this only means that the boot's log began while it was held.
pub fn Audit.releases_unheld(edit self, lock: Lock, line: Citation, turn: ProofOnly<Turn>) {
  proved require @has_begun(turn) and turn.event.lock == lock
  proved require turn.event.action is :release and not turn.was_held()
  claim @matches(turn.events())

  proof history.turn_is_local(turn)
  if @holders.has(lock) { @doubt(lock, line, :stray_release) }
}
