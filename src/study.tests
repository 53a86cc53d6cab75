// Compares whole studies with the slow model.
import ./model {
  Occurrence, Step, circles_from, is_on, model_locks, occurrences, protects, working_log,
}
import ./samples { replay }

fn Study.model_lock(self, lock: Lock) -> Int { @name(lock).to_int() else panic("it's a number") }

fn check_arrows(study: Study, all: [Occurrence], circles: [List<Int>]) {
  expect study.trace.arrows.by_ends.size == Set.of(all.map(seen => (seen.from, seen.to))).size
  for (from, to), arrow in study.trace.arrows.by_ends {
    own = all.filter(
      seen => seen.from == study.model_lock(from) and seen.to == study.model_lock(to)
    )
    expect arrow.count == own.size
    expect arrow.first().taken.line.number == own[0].line
    expect arrow.first().held.holds[from].since.line.number == own[0].held_line

    is_on_circle = circles.any(circle => is_on(circle, own[0]))
    expect (study.findings.role((from, to)) is not :orderly) == is_on_circle
    expect is_on_circle or study.ranking.ranks[from] < study.ranking.ranks[to]
  }
}

fn check_quotes(study: Study, circle: Circle, steps: [Step], all: [Occurrence]) {
  for ends in circle.arrows {
    for exhibit in study.exhibits(circle, ends) {
      for quote in exhibit.quotes {
        expect quote.line.text == steps[quote.line.number - 1].line()
      }

      expect all.any(
        seen => seen.from == study.model_lock(ends.0)
          and seen.to == study.model_lock(ends.1)
          and exhibit.quotes.any(
            quote => quote.part is :holding and quote.line.number == seen.held_line
          )
          and exhibit.quotes.any(quote => quote.part is :taking and quote.line.number == seen.line)
          and exhibit.without.all(lock => not seen.exclusive.has(study.model_lock(lock)))
      )
    }
  }
}

fn check_study(steps: [Step], max_length: Length) -> Study {
  study = Study.new(replay(steps.map(step => step.line()).join("; ")), max_length, 1000)
  all = occurrences(steps)
  circles = List.filled_by(model_locks, lock => circles_from([lock], all)).flat_map(each => each)
  check_arrows(study, all, circles)

  var reported = List<List<Int>>()
  doubted = study.trace.audit.doubts.keys().map(lock => study.model_lock(lock))
  for circle in study.findings.worst {
    locks = circle.arrows.map(ends => study.model_lock(ends.0))
    lowest = locks.find_min_by(lock => lock) else panic("a circle has a lock")
    reported.push(locks[lowest..] + locks[..lowest])
    if circle.protector is some(lock) {
      expect protects(study.model_lock(lock), locks, all)
    } else {
      for lock in 0..model_locks { expect doubted.has(lock) or not protects(lock, locks, all) }
    }

    check_quotes(study, circle, steps, all)
  }

  short = circles.filter(circle => circle.size <= max_length)
  expect reported.sorted() == short.sorted()
  expect study.findings.dangerous_count
    == study.findings.worst.count(each => each.protector is none)
  expect study.findings.dangerous_count + study.findings.protected_count == short.size
  expect study.findings.longer is :maybe or (study.findings.longer is :yes) == (short != circles)
  study
}

type ModelLength = Int where 1 <= it <= model_locks

test "any log, however damaged, agrees with the model" (
  steps: List<Step>,
  max_length: ModelLength,
) {
  _ = check_study(steps, max_length)
}

test "logs of working locks agree with the model, and raise no doubt" {
  var dangerous = 0, protected = 0
  for seed in 0..200 {
    study = check_study(working_log(u64(seed)), 4)
    expect study.trace.audit.doubts.is_empty()
    dangerous += study.findings.dangerous_count
    protected += study.findings.protected_count
  }

  expect dangerous > 100 and protected > 100
}
