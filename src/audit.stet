// Checks whether each lock really keeps other tasks out. A lost line, a semaphore or a name that
// several locks share can make a lock seem held when it protects nothing.
//
// A take may be logged before the task waits, so the task only counts as a holder once it has gone
// on to its next event. A try-lock is only logged once it has been won, so it counts at once.
import ./held { Citation, Lock, Take, Task }

pub type Reason =
  | overlap(other_line: Int)  // Another task held it too, and they weren't both sharing it.
  | retaken                   // Its holder took it again.
  | stray_release             // It was taken earlier, but not by the task that released it.

pub data Doubt { line: Citation, reason: Reason }

pub fn Doubt.explanation(self) -> Text {
  match @reason {
    :overlap(other) => "two tasks held it at once, by lines {other} and {@line.number}"
    :retaken => "its holder took it again on line {@line.number}"
    :stray_release => "a task that didn't hold it released it on line {@line.number}"
  }
}

pub type Audit {
  pub readonly doubts: Map<Lock, Doubt> = Map(),  // The first doubt about each lock.
  waiting: Map<Task, Frozen<Take>> = Map(),
  holders: Map<Lock, Map<Task, Frozen<Take>>> = Map(),  // It has every lock that was ever taken.
}

pub fn Audit.new() -> Audit { Audit {} }

fn Audit.doubt(edit self, lock: Lock, line: Citation, reason: Reason) {
  if not @doubts.has(lock) { @doubts[lock] = Doubt { line, reason } }
}

// Call this first for each of a task's events.
pub fn Audit.goes_on(edit self, task: Task) {
  taken = @waiting.swap_remove(task) else return

  // Until the lock is doubted, its holders all have one mode, so any one speaks for the rest.
  if not @holders[taken.lock].is_empty() {
    other = @holders[taken.lock].value_at(0)
    if taken.mode is :exclusive or other.mode is :exclusive {
      @doubt(taken.lock, taken.line, :overlap(other.line.number))
    }
  }

  @holders[taken.lock][task] = taken
}

pub fn Audit.takes(edit self, taken: Frozen<Take>, can_wait: Bool) {
  if not @holders.has(taken.lock) { @holders[taken.lock] = Map() }
  @waiting[taken.task] = taken
  if not can_wait { @goes_on(taken.task) }
}

pub fn Audit.retakes(edit self, taken: Take) { @doubt(taken.lock, taken.line, :retaken) }

pub fn Audit.lets_go(edit self, task: Task, lock: Lock) { @holders[lock].swap_remove(task) }

// Before a lock's first take, this only means that the log began while it was held.
pub fn Audit.releases_unheld(edit self, lock: Lock, line: Citation) {
  if @holders.has(lock) { @doubt(lock, line, :stray_release) }
}
