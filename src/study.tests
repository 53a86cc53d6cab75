// Compares whole studies with the slow model.
import ./model { Boots, Model, ModelLength, Recursive, Step }
import ./samples { replay_boots }

fn Study.model_lock(self, lock: Lock) -> Int { @name(lock).to_int() else panic("it's a number") }

fn check_arrows(study: Study, slow: Model) {
  expect study.trace.arrows.by_ends.size == slow.arrows().size
  for ends, arrow in study.trace.arrows.by_ends {
    (from, to) = (study.model_lock(ends.0), study.model_lock(ends.1))
    own = slow.occurrences_of(from, to)
    expect arrow.count == own.size
    expect arrow.first().taken.line.number == own[0].line
    expect arrow.first().held.holds[ends.0].since.line.number == own[0].held_line

    role = slow.worst_role(circle => model.is_on(circle, from, to))
    expect study.findings.role(ends).name == role
    expect role != "orderly" or study.ranking.ranks[ends.0] < study.ranking.ranks[ends.1]
  }
}

// NOTES.md doesn't order the arrows that first occur on one line. They all point at one lock, so no
// circle has two of them, and their order can't matter.
fn check_ranks(study: Study, slow: Model) {
  var honored = List<(Int, Int)>(), ranks = List.filled(model.model_locks, 0)
  for (from, to) in slow.arrows().sorted_by(ends => -slow.occurrences_of(ends.0, ends.1).size) {
    if not model.has_chain(honored, to, from) { honored.push((from, to)) }
  }

  for _ in 0..model.model_locks {
    for (from, to) in honored { ranks[to] = max(ranks[to], ranks[from] + 1) }
  }

  for lock, rank in study.ranking.ranks { expect rank == ranks[study.model_lock(lock)] }
}

fn check_quotes(study: Study, circle: Circle, slow: Model) {
  for ends in circle.arrows {
    for exhibit in study.exhibits(circle, ends) {
      for quote in exhibit.quotes { expect quote.line.text == slow.lines[quote.line.number - 1] }

      expect slow.occurrences_of(study.model_lock(ends.0), study.model_lock(ends.1)).any(
        seen => exhibit.quotes.any(
          quote => quote.part is :holding and quote.line.number == seen.held_line
        )
          and exhibit.quotes.any(quote => quote.part is :taking and quote.line.number == seen.line)
          and exhibit.without.all(lock => not seen.exclusive.has(study.model_lock(lock)))
      )
    }
  }
}

fn check_circles(study: Study, slow: Model) {
  var reported = List<List<Int>>()
  for circle in study.findings.worst {
    locks = circle.arrows.map(ends => study.model_lock(ends.0))
    reported.push(model.lowest_first(locks))
    expect circle.role().name == slow.verdict(locks)
    if circle.protector is some(lock) { expect slow.protectors(locks).has(study.model_lock(lock)) }
    check_quotes(study, circle, slow)
  }

  short = slow.short_circles
  expect reported.sorted() == short.sorted()
  expect study.findings.dangerous_count
    == study.findings.worst.count(each => each.protector is none)
  expect study.findings.dangerous_count + study.findings.protected_count == short.size
  expect study.findings.longer is :maybe
    or (study.findings.longer is :yes) == (short != slow.circles)
}

fn check_study(boots: Boots, recursive: Recursive, max_length: Length) -> Study {
  study = Study.new(replay_boots(boots, recursive), max_length, 1000)
  slow = Model.new(boots, recursive, max_length)
  expect study.trace.audit.doubts.map((lock, _) => study.model_lock(lock)).sorted() == slow.doubted
  check_arrows(study, slow)
  check_ranks(study, slow)
  check_circles(study, slow)
  study
}

test "any log, however damaged, agrees with the model" (
  steps: List<Step>,
  recursive: Recursive,
  max_length: ModelLength,
) {
  _ = check_study([steps], [], max_length)
  _ = check_study([steps], recursive, max_length)
}

test "logs of working locks agree with the model, and raise no doubt" {
  recursive: Recursive = if each(false, true) { [0, 3] } else { [] }
  var dangerous = 0, protected = 0
  for seed in 0..200 {
    study = check_study([model.reentering(model.working_log(u64(seed)), recursive)], recursive, 4)
    expect study.trace.audit.doubts.is_empty()
    dangerous += study.findings.dangerous_count
    protected += study.findings.protected_count
  }

  expect dangerous > 100 and protected > 100
}

test "slightly damaged logs agree with the model, and raise each kind of doubt" {
  recursive: Recursive = if each(false, true) { [0, 3] } else { [] }
  var overlaps = 0, retakes = 0, strays = 0, protected = 0
  for seed in 0..300 {
    study = check_study([model.damaged_log(u64(seed))], recursive, 2 + seed % 3)
    doubts = study.trace.audit.doubts
    overlaps += doubts.count((_, doubt) => doubt.reason is :overlap(_))
    retakes += doubts.count((_, doubt) => doubt.reason is :retaken)
    strays += doubts.count((_, doubt) => doubt.reason is :stray_release)
    protected += study.findings.protected_count
  }

  expect overlaps > 30 and retakes > 30 and strays > 30 and protected > 30
}

test "any log of several boots gives what the model finds in them one by one" (
  boots: [List<Step>; 3],
  recursive: Recursive,
  max_length: ModelLength,
) {
  _ = check_study(copy boots[..], recursive, max_length)
}

test "boots that froze agree with the model, and raise no doubt unless they're read as one" {
  var dangerous = 0, protected = 0, misread = 0
  for seed in 0..200 {
    boots = model.frozen_boots(u64(seed))
    study = check_study(boots, [], 4)
    expect study.trace.audit.doubts.is_empty() and study.trace.unheld_releases.count == 0
    dangerous += study.findings.dangerous_count
    protected += study.findings.protected_count
    if not replay_boots([boots.join([])], []).audit.doubts.is_empty() { misread += 1 }
  }

  expect dangerous > 50 and protected > 50 and misread > 50
}
