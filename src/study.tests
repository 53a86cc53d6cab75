// Compares whole studies with a slow model, which is written from SPEC.md and README.md alone.
import random
import ./samples { replay }

table Verb  | word: Str         | is_exclusive: Bool | waits: Bool {
  lock      | "take"            | true               | true
  share     | "take-shared"     | false              | true
  try_lock  | "try-take"        | true               | false
  try_share | "try-take-shared" | false              | false
  unlock    | "release"         | false              | false
}

const model_locks = 6

data Step { task: Int, verb: Verb, lock: Int } where 0 <= task < 3, 0 <= lock < model_locks

fn Step.line(self) -> Text { "t{@task} {@verb.word} {@lock}" }

// The position of the take by which the task holds the lock after these steps.
fn holding(steps: [Step], task: Int, lock: Int) -> Int? {
  var unreleased = List<Int>()
  for at, step in steps {
    if step.task != task or step.lock != lock { continue }
    if step.verb is :unlock { _ = unreleased.pop() } else { unreleased.push(at) }
  }

  try unreleased.first()
}

data Occurrence { from: Int, to: Int, held_line: Int, line: Int, exclusive: List<Int> }

fn occurrences(steps: [Step]) -> List<Occurrence> {
  var found = List<Occurrence>()
  for at, step in steps {
    if not step.verb.waits { continue }
    holds = List.filled_by(model_locks, lock => holding(steps[..at], step.task, lock))
    exclusive = List
      .filled_by(model_locks, lock => lock)
      .filter(lock => holds[lock] is some(since) and steps[since].verb.is_exclusive)
    for from, hold in holds {
      if hold is some(since) and (from == step.lock or holds[step.lock] is none) {
        found.push(Occurrence {
          from,
          to: step.lock,
          held_line: since + 1,
          line: at + 1,
          exclusive,
        })
      }
    }
  }

  found
}

fn is_on(circle: [Int], seen: Occurrence) -> Bool {
  circle.find(seen.from) is some(at) and circle[(at + 1) % circle.size] == seen.to
}

// Every circle that begins with `path`, whose first lock is its lowest.
fn circles_from(path: [Int], all: [Occurrence]) -> List<List<Int>> {
  var found = List<List<Int>>()
  for next in path[0]..model_locks {
    if not all.any(seen => seen.from == path[path.size - 1] and seen.to == next) { continue }
    if next == path[0] { found.push(copy path) }
    if not path.has(next) { found.append(circles_from(path + [next], all)) }
  }

  found
}

fn protects(lock: Int, circle: [Int], all: [Occurrence]) -> Bool {
  circle.size > 1 and all.all(seen => not is_on(circle, seen) or seen.exclusive.has(lock))
}

fn Study.model_lock(self, lock: Lock) -> Int { @name(lock).to_int() else panic("it's a number") }

fn check_arrows(study: Study, all: [Occurrence], circles: [List<Int>]) {
  expect study.trace.arrows.by_ends.size == Set.of(all.map(seen => (seen.from, seen.to))).size
  for (from, to), arrow in study.trace.arrows.by_ends {
    own = all.filter(
      seen => seen.from == study.model_lock(from) and seen.to == study.model_lock(to)
    )
    expect arrow.count == own.size
    expect arrow.first().taken.line.number == own[0].line
    expect arrow.first().held.holds[from].since.line.number == own[0].held_line

    is_on_circle = circles.any(circle => is_on(circle, own[0]))
    expect (study.findings.role((from, to)) is not :orderly) == is_on_circle
    expect is_on_circle or study.ranking.ranks[from] < study.ranking.ranks[to]
  }
}

fn check_quotes(study: Study, circle: Circle, steps: [Step], all: [Occurrence]) {
  for ends in circle.arrows {
    for exhibit in study.exhibits(circle, ends) {
      for quote in exhibit.quotes {
        expect quote.line.text == steps[quote.line.number - 1].line()
      }

      expect all.any(
        seen => seen.from == study.model_lock(ends.0)
          and seen.to == study.model_lock(ends.1)
          and exhibit.quotes.any(
            quote => quote.part is :holding and quote.line.number == seen.held_line
          )
          and exhibit.quotes.any(quote => quote.part is :taking and quote.line.number == seen.line)
          and exhibit.without.all(lock => not seen.exclusive.has(study.model_lock(lock)))
      )
    }
  }
}

fn check_study(steps: [Step], max_length: Length) -> Study {
  study = Study.new(replay(steps.map(step => step.line()).join("; ")), max_length, 1000)
  all = occurrences(steps)
  circles = List.filled_by(model_locks, lock => circles_from([lock], all)).flat_map(each => each)
  check_arrows(study, all, circles)

  var reported = List<List<Int>>()
  doubted = study.trace.audit.doubts.keys().map(lock => study.model_lock(lock))
  for circle in study.findings.worst {
    locks = circle.arrows.map(ends => study.model_lock(ends.0))
    lowest = locks.find_min_by(lock => lock) else panic("a circle has a lock")
    reported.push(locks[lowest..] + locks[..lowest])
    if circle.protector is some(lock) {
      expect protects(study.model_lock(lock), locks, all)
    } else {
      for lock in 0..model_locks { expect doubted.has(lock) or not protects(lock, locks, all) }
    }

    check_quotes(study, circle, steps, all)
  }

  short = circles.filter(circle => circle.size <= max_length)
  expect reported.sorted() == short.sorted()
  expect study.findings.dangerous_count
    == study.findings.worst.count(each => each.protector is none)
  expect study.findings.dangerous_count + study.findings.protected_count == short.size
  expect study.findings.longer is :maybe or (study.findings.longer is :yes) == (short != circles)
  study
}

type ModelLength = Int where 1 <= it <= model_locks

test "any log, however damaged, agrees with the model" (
  steps: List<Step>,
  max_length: ModelLength,
) {
  _ = check_study(steps, max_length)
}

// A log that a kernel with working locks could write. Its tasks interleave, release in any order,
// and nearly always work under lock 0, so that many circles are protected or just miss it.
fn working_log(seed: u64) -> List<Step> {
  var rng = random.new(seed), steps = List<Step>(), held = List<Step>()
  for _ in 0..120 {
    task = rng.below(3)
    is_inside = held.any(hold => hold.task == task and hold.lock == 0)
    lock = if is_inside or rng.below(12) == 0 { rng.below(model_locks) } else { 0 }
    verb = if rng.below(8) == 0 { Verb.all[rng.below(4)] } else { :lock }
    if held.find_where(hold => hold.task == task and hold.lock == lock) is some(at) {
      _ = held.remove(at)
      steps.push(Step { task, verb: :unlock, lock })
    } else if held.all(
      hold => hold.lock != lock or not (hold.verb.is_exclusive or verb.is_exclusive)
    ) {
      held.push(Step { task, verb, lock })
      steps.push(Step { task, verb, lock })
    }
  }

  steps
}

test "logs of working locks agree with the model, and raise no doubt" {
  var dangerous = 0, protected = 0
  for seed in 0..200 {
    study = check_study(working_log(u64(seed)), 4)
    expect study.trace.audit.doubts.is_empty()
    dangerous += study.findings.dangerous_count
    protected += study.findings.protected_count
  }

  expect dangerous > 100 and protected > 100
}
