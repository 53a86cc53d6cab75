// A slow model of what a log means. It's written from SPEC.md, README.md and NOTES.md alone, and
// imports nothing of the program.
import random

pub table Verb | word: Str         | is_exclusive: Bool | waits: Bool {
  lock         | "take"            | true               | true
  share        | "take-shared"     | false              | true
  try_lock     | "try-take"        | true               | false
  try_share    | "try-take-shared" | false              | false
  unlock       | "release"         | false              | false
}

pub const model_locks = 6

pub data Step { task: Int, verb: Verb, lock: Int } where 0 <= task < 3, 0 <= lock < model_locks

pub fn Step.line(self) -> Text { "t{@task} {@verb.word} {@lock}" }

// The position of the take by which the task holds the lock after these steps.
fn holding(steps: [Step], task: Int, lock: Int) -> Int? {
  var unreleased = List<Int>()
  for at, step in steps {
    if step.task != task or step.lock != lock { continue }
    if step.verb is :unlock { _ = unreleased.pop() } else { unreleased.push(at) }
  }

  try unreleased.first()
}

pub data Occurrence { from: Int, to: Int, held_line: Int, line: Int, exclusive: List<Int> }

pub fn occurrences(steps: [Step]) -> List<Occurrence> {
  var found = List<Occurrence>()
  for at, step in steps {
    if not step.verb.waits { continue }
    holds = List.filled_by(model_locks, lock => holding(steps[..at], step.task, lock))
    exclusive = List
      .filled_by(model_locks, lock => lock)
      .filter(lock => holds[lock] is some(since) and steps[since].verb.is_exclusive)
    for from, hold in holds {
      if hold is some(since) and (from == step.lock or holds[step.lock] is none) {
        found.push(Occurrence {
          from,
          to: step.lock,
          held_line: since + 1,
          line: at + 1,
          exclusive,
        })
      }
    }
  }

  found
}

pub fn is_on(circle: [Int], seen: Occurrence) -> Bool {
  circle.find(seen.from) is some(at) and circle[(at + 1) % circle.size] == seen.to
}

// Every circle that begins with `path`, whose first lock is its lowest.
pub fn circles_from(path: [Int], all: [Occurrence]) -> List<List<Int>> {
  var found = List<List<Int>>()
  for next in path[0]..model_locks {
    if not all.any(seen => seen.from == path[path.size - 1] and seen.to == next) { continue }
    if next == path[0] { found.push(copy path) }
    if not path.has(next) { found.append(circles_from(path + [next], all)) }
  }

  found
}

pub fn protects(lock: Int, circle: [Int], all: [Occurrence]) -> Bool {
  circle.size > 1 and all.all(seen => not is_on(circle, seen) or seen.exclusive.has(lock))
}

// A log that a kernel with working locks could write. Its tasks interleave, release in any order,
// and nearly always work under lock 0, so that many circles are protected or just miss it.
pub fn working_log(seed: u64) -> List<Step> {
  var rng = random.new(seed), steps = List<Step>(), held = List<Step>()
  for _ in 0..120 {
    task = rng.below(3)
    is_inside = held.any(hold => hold.task == task and hold.lock == 0)
    lock = if is_inside or rng.below(12) == 0 { rng.below(model_locks) } else { 0 }
    verb = if rng.below(8) == 0 { Verb.all[rng.below(4)] } else { :lock }
    if held.find_where(hold => hold.task == task and hold.lock == lock) is some(at) {
      _ = held.remove(at)
      steps.push(Step { task, verb: :unlock, lock })
    } else if held.all(
      hold => hold.lock != lock or not (hold.verb.is_exclusive or verb.is_exclusive)
    ) {
      held.push(Step { task, verb, lock })
      steps.push(Step { task, verb, lock })
    }
  }

  steps
}
