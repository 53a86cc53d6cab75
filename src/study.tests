// Compares whole studies with the slow model.
import ./findings { Circle }
import ./model { Boots, Classes, Hide, Model, ModelLength, Recursive, Step }
import ./quoting
import ./report
import ./samples { names_to_hide, replay_boots }
import ./wording

fn Study.model_node(self, node: Node) -> Int { model.end_named(@name(node)) }

fn check_arrows(study: Study, slow: Model) {
  expect study.trace.arrows.by_ends.size == slow.arrows().size
  for ends, arrow in study.trace.arrows.by_ends {
    (from, to) = (study.model_node(ends.0), study.model_node(ends.1))
    own = slow.occurrences_of(from, to)
    expect arrow.count == own.size
    expect arrow.taking_line().number == own[0].line
    expect arrow.holding_line(ends.0).number == own[0].held_line

    role = slow.worst_role(circle => model.is_on(circle, from, to))
    expect study.findings.role(ends).name == role
    expect role != "orderly"
      or slow.is_in_class(from)
      or not slow.shown_arrows().has((from, to))
      or study.ranking.ranks[ends.0] < study.ranking.ranks[ends.1]
  }
}

// NOTES.md doesn't order the arrows that first occur on one line. They all point at one lock, so no
// circle has two of them, and their order can't matter.
fn check_ranks(study: Study, slow: Model) {
  var honored = List<(Int, Int)>(), ranks = List.filled(model.model_ends, 0)
  ranked = slow.shown_arrows().filter(ends => not slow.is_in_class(ends.0))
  for (from, to) in ranked.sorted_by(ends => -slow.occurrences_of(ends.0, ends.1).size) {
    if not model.has_chain(honored, to, from) { honored.push((from, to)) }
  }

  for _ in 0..model.model_locks {
    for (from, to) in honored { ranks[to] = max(ranks[to], ranks[from] + 1) }
  }

  for lock, rank in study.ranking.ranks { expect rank == ranks[study.model_node(lock)] }
}

fn check_shown(study: Study, slow: Model) {
  shown = study.shown_arrows().map(((from, to)) => (study.model_node(from), study.model_node(to)))
  expect shown.sorted() == slow.shown_arrows().sorted()

  (nested, lone) = study.nested_and_lone()
  expect (nested + lone).map(lock => study.model_node(lock)).sorted() == slow.shown_boxes()
  for lock in nested + lone {
    box = study.model_node(lock)
    expect nested.has(lock)
      == shown.any(((from, to)) => slow.box_of(from) == box or slow.box_of(to) == box)
  }
}

fn check_quotes(study: Study, circle: Circle, slow: Model) {
  for ends in circle.arrows {
    for exhibit in quoting.exhibits(study, circle, ends) {
      for quote in exhibit.quotes { expect quote.line.text == slow.lines[quote.line.number - 1] }
      expect Set.of(exhibit.quotes.map(quote => quote.line.number)).size == exhibit.quotes.size

      expect slow.occurrences_of(study.model_node(ends.0), study.model_node(ends.1)).any(
        seen => exhibit.quotes.any(
          quote => quote.part is :holding and quote.line.number == seen.held_line
        )
          and exhibit.quotes.any(quote => quote.part is :taking and quote.line.number == seen.line)
          and exhibit.without.all(lock => not seen.exclusive.has(study.model_node(lock)))
      )
    }
  }
}

// A lock's class is given as the reason just if nothing else stops it from protecting the circle.
fn check_class_reasons(study: Study, circle: Circle, slow: Model) {
  ends = circle.arrows.map(arrow => study.model_node(arrow.0))
  own = slow.occurrences.filter(seen => model.is_on(ends, seen.from, seen.to))
  for lock in 0..model.model_locks {
    (name, class) =
      (model.name_of(slow.classes, lock), model.name_of(slow.classes, slow.box_of(lock)))
    would_protect =
      ends.size > 1 and not slow.doubted.has(lock) and own.all(seen => seen.exclusive.has(lock))
    expect wording.reasons(study, circle).has("{name} seems to, but it's in the class {class}.")
      == (would_protect and slow.verdict(ends) == "dangerous")
  }
}

fn check_circles(study: Study, slow: Model) {
  var reported = List<List<Int>>()
  for circle in study.findings.worst {
    locks = circle.arrows.map(ends => study.model_node(ends.0))
    reported.push(model.lowest_first(locks))
    expect circle.role().name == slow.verdict(locks)
    if circle.protector is some(lock) { expect slow.protectors(locks).has(study.model_node(lock)) }
    check_quotes(study, circle, slow)
    check_class_reasons(study, circle, slow)
  }

  short = slow.short_circles
  expect reported.sorted() == short.sorted()
  expect study.findings.dangerous_count
    == study.findings.worst.count(each => each.protector is none)
  expect study.findings.dangerous_count + study.findings.protected_count == short.size
  expect study.findings.longer is :maybe
    or (study.findings.longer is :yes) == (short != slow.circles)
}

fn check_study(
  boots: Boots,
  recursive: Recursive,
  max_length: Length,
  classes: Classes = model.no_classes,
  hide: Hide = [],
) -> Study {
  study = Study.new(
    replay_boots(boots, recursive, classes),
    max_length,
    1000,
    names_to_hide(hide, classes),
  )
  slow = Model.new(boots, recursive, max_length, classes, hide)
  expect study.trace.audit.doubts.map((lock, _) => study.model_node(lock)).sorted() == slow.doubted
  check_arrows(study, slow)
  check_ranks(study, slow)
  check_shown(study, slow)
  check_circles(study, slow)
  study
}

test "any log, however damaged, agrees with the model" (
  steps: List<Step>,
  recursive: Recursive,
  max_length: ModelLength,
) {
  _ = check_study([steps], [], max_length)
  _ = check_study([steps], recursive, max_length)
}

test "logs of working locks agree with the model, and raise no doubt" {
  recursive: Recursive = if each(false, true) { [0, 3] } else { [] }
  var dangerous = 0, protected = 0
  for seed in 0..200 {
    study = check_study([model.reentering(model.working_log(u64(seed)), recursive)], recursive, 4)
    expect study.trace.audit.doubts.is_empty()
    dangerous += study.findings.dangerous_count
    protected += study.findings.protected_count
  }

  expect dangerous > 100 and protected > 100
}

test "slightly damaged logs agree with the model, and raise each kind of doubt" {
  recursive: Recursive = if each(false, true) { [0, 3] } else { [] }
  var overlaps = 0, retakes = 0, strays = 0, protected = 0
  for seed in 0..300 {
    study = check_study([model.damaged_log(u64(seed))], recursive, 2 + seed % 3)
    doubts = study.trace.audit.doubts
    overlaps += doubts.count((_, doubt) => doubt.reason is :overlap(_))
    retakes += doubts.count((_, doubt) => doubt.reason is :retaken)
    strays += doubts.count((_, doubt) => doubt.reason is :stray_release)
    protected += study.findings.protected_count
  }

  expect overlaps > 30 and retakes > 30 and strays > 30 and protected > 30
}

test "any log of several boots gives what the model finds in them one by one" (
  boots: [List<Step>; 3],
  recursive: Recursive,
  max_length: ModelLength,
) {
  _ = check_study(copy boots[..], recursive, max_length)
}

test "boots that froze agree with the model, and raise no doubt unless they're read as one" {
  var dangerous = 0, protected = 0, misread = 0
  for seed in 0..200 {
    boots = model.frozen_boots(u64(seed))
    study = check_study(boots, [], 4)
    expect study.trace.audit.doubts.is_empty() and study.trace.unheld_releases.count == 0
    dangerous += study.findings.dangerous_count
    protected += study.findings.protected_count
    if not replay_boots([boots.join([])], []).audit.doubts.is_empty() { misread += 1 }
  }

  expect dangerous > 50 and protected > 50 and misread > 50
}

test "any log agrees with the model, whichever classes its locks are in" (
  boots: [List<Step>; 2],
  recursive: Recursive,
  max_length: ModelLength,
  classes: Classes,
) {
  _ = check_study(copy boots[..], recursive, max_length, classes)
}

test "sample logs with classes agree with the model, and have each verdict inside and among them" {
  is_damaged = each(false, true)
  var kinds = Map<(Bool, Bool), Int>()
  for seed in 0..200 {
    steps = if is_damaged { model.damaged_log(u64(seed)) } else { model.working_log(u64(seed)) }
    study = check_study([steps], [model.model_locks], 2 + seed % 3, model.random_classes(u64(seed)))
    for circle in study.findings.worst {
      kinds.increment((study.trace.locks.is_inside(circle.arrows[0]), circle.protector is none))
    }
  }

  expect kinds.size == 4 and kinds.all((_, count) => count > 10)
}

fn Study.model_ends(self, circle: Circle) -> List<Int> {
  model.lowest_first(circle.arrows.map(ends => @model_node(ends.0)))
}

// Compares the program with itself, so the model's idea of a class's arrows plays no part.
fn check_none_is_hidden(steps: [Step], max_length: Length, classes: Classes) {
  plain = Study.new(replay_boots([steps], []), max_length, 1000)
  grouped = Study.new(replay_boots([steps], [], classes), max_length, 1000)
  found = Map.of(grouped.findings.worst, circle => (grouped.model_ends(circle), circle.role()))
  for circle in plain.findings.worst {
    locks = plain.model_ends(circle)
    groups = locks.map(lock => Int(classes[lock] else lock))
    if Set.of(groups).size == 1 {
      expect found.get(locks) == circle.role()
    } else if Set.of(groups).size == locks.size {
      expect found.get(model.lowest_first(groups)) is some(role)
        and (role is :dangerous or circle.role() is :protected)
    } else {
      expect found.any((ends, _) => ends.size > 1 and ends.all(end => groups.has(end)))
    }
  }
}

test "classes never hide a circle" (
  steps: List<Step>,
  max_length: ModelLength,
  classes: Classes,
  seed: u64,
) {
  check_none_is_hidden(steps, max_length, classes)
  check_none_is_hidden(model.damaged_log(seed), max_length, classes)
}

test "any log agrees with the model, whatever is hidden" (
  steps: List<Step>,
  max_length: ModelLength,
  classes: Classes,
  hide: Hide,
  seed: u64,
) {
  _ = check_study([steps], [], max_length, classes, hide)
  _ = check_study(
    [model.damaged_log(seed)],
    [],
    max_length,
    model.random_classes(seed),
    model.random_hide(seed),
  )
}

// A report's paragraphs are the totals and warnings, the ranks, each circle, and the arrows.
fn paragraphs(study: Study) -> List<List<Text>> {
  report.write(study).split_text("\n\n").map(part => part.lines().map(line => copy line))
}

test "--hide changes no total, warning or circle in the report, nor an arrow that's left" {
  var circles_hit = 0
  for seed in 0..100 {
    (steps, hide) = (model.damaged_log(u64(seed)), model.random_hide(u64(seed)))
    classes = if seed % 2 == 0 { model.no_classes } else { model.random_classes(u64(seed)) }
    replayed = replay_boots([steps], [], classes)
    whole = paragraphs(Study.new(replayed, 3, 5))
    thinned = paragraphs(Study.new(replayed, 3, 5, names_to_hide(hide, classes)))
    expect thinned[0].filter(line => not line.starts_with("Hidden: ")) == whole[0]
    expect thinned[2..thinned.size - 1] == whole[2..whole.size - 1]

    slow = Model.new([steps], [], 3, classes, hide)
    starts = slow.shown_arrows()
      .map(((from, to)) => "  {model.name_of(classes, from)} → {model.name_of(classes, to)}:")
    expect thinned[thinned.size - 1][1..]
      == whole[whole.size - 1].filter(line => starts.any(start => line.starts_with(start)))
    circles_hit += slow.short_circles.count(
      circle => not slow.shown_boxes().has(slow.box_of(circle[0]))
    )
  }

  expect circles_hit > 50
}
