import ./model { Boots, Classes, Hide, Model, ModelLength, Recursive, Step, Verb }
import ./samples { names_to_hide, nested, replay_boots, study_of }
import ./selection { ArrowCount }
import ./viewer { DrawnArrow, Label, Panel }

test "a dangerous circle is drawn with its lines, and the one that lacks the outer lock" {
  file = draw(study_of(nested(["g a b", "g b a", "b a"])))
  expect file.contains(each(">Circle 1: dangerous<", ">t0 take b<", ">t1 take a<", ">t2 take a<"))
  expect not file.contains("class=\"fence\"")
}

test "a protected circle is fenced in by its protector" {
  file = draw(study_of(nested(["g a b", "g b a"])))
  expect file.contains(each(">Circle 1: protected<", ">under g<", ">t1 take g<"))
  expect not file.contains("Circle 2")
}

test "a caption in capitals is wrapped, and keeps its task" {
  (g, a, b) = ("MEMORY_MAPPER", "GLOBAL_FRAME_ALLOCATOR", "KERNEL_MEMORY_MANAGER")
  file = draw(
    study_of(nested(["{g} {b} {a}", "{g} {a} {b}"]) + "; worker12 take {a}; worker12 take {b}")
  )
  texts = viewer.panels(file)[2].texts.filter(text => text.to_int() is none)
  expect texts.last_items(2) == ["{a} → {b}, without", "{g}, in task worker12"]
}

test "the caveats are on the picture" {
  expect draw(study_of("booting; t take a")).contains("Skipped 1 line with no lock event")
}

test "rings of any size, with names of any length, can be drawn" {
  count = each(1, 2, 3, 4, 9)
  stem = "x".repeat(each(0, 10, 200))
  paths = List.filled_by(count, at => "{stem}{at} {stem}{(at + 1) % count}")
  file = draw(study_of(nested(paths.map(path => path[..])), max_length: 9))
  expect file.count("class=\"lock large dangerous\"") == count and not file.contains("NaN")

  // Path n is on lines 4n + 1 to 4n + 4.
  for panel in viewer.panels(file)[1..] {
    expect follow_ring(panel).size == count
    for arrow in panel.arrows() {
      from = arrow.from.words.last_bytes(1).to_int() else panic("a name keeps its last digit")
      expect arrow.to.words.ends_with("{(from + 1) % count}")
        and arrow.tag.words == "{4 * from + 2}"
    }
  }
}

test "an arrow in the hierarchy quotes the lines that it cites" {
  expect draw(study_of(nested(["a b", "a b"])))
    .contains("a → b, seen 2 times\n1: t0 take a\n2: t0 take b<")
}

test "the picture says how many arrows aren't drawn, and why" {
  expect draw(study_of(nested(["a b c"]))).contains("Not drawn: 1 arrow implied by a chain above.")
  expect draw(study_of(nested(["a b c", "c a"]), max_enlarged: 0))
    .contains("Not drawn: 1 arrow implied by a chain above, and 1 on circles that aren")
}

test "arrows inside a class aren't drawn, and are counted apart" {
  expect draw(study_of(nested(["i1 i2 i1"]), ["i"]))
    .contains("Not drawn: 2 arrows inside a class. --text")
  expect draw(study_of(nested(["a b i1 i2"]), ["i"]))
    .contains("Not drawn: 1 arrow implied by a chain above; 1 arrow inside a class. --text")

  study = study_of(nested(["a b", "b i1", "x i2", "i1 i2"]), ["i"])
  expect draw(study, Room { max_passed: 0 }).contains(
    "Not drawn: 1 arrow, since there&#39;s no room for all of the long ones; 1 arrow inside"
  )
}

test "a class has one box, in the color of the worst circle through it or inside it" {
  paths = ["g i1 x", "g x i2", "i3 i4", "i4 i3", "g b1 b2", "g b2 b1", "c1", "c2"]
  panels = viewer.panels(draw(study_of(nested(paths), ["i", "b", "c", "d"])))
  expect panels[1].boxes.map(box => "{box.words} {box.role}")
    == ["g orderly", "i* dangerous", "x protected", "b* protected", "c* orderly"]
  expect panels[2..].map(card => follow_ring(card).join(" ")).sorted() == ["b1 b2", "i* x", "i3 i4"]
}

test "what's hidden is given between the classes and the warnings" {
  file = draw(study_of("booting; " + nested(["a i1 i2"]), ["i"], ["i*", "x"]))
  expect viewer.panels(file)[0].texts[2..] == [
    "Classes: i* (2 locks)",
    "Hidden: i* (2 arrows), x (0 arrows)",
    "Skipped 1 line with no lock event, starting at line 1.",
  ]
}

test "hidden arrows aren't counted again as not drawn" {
  log = nested(["a b c i1 i2"])
  expect draw(study_of(log, ["i"], ["i*"]))
    .contains("Not drawn: 1 arrow implied by a chain above. ")
  expect not draw(study_of(log, ["i"], ["i*", "b"])).contains("Not drawn")
}

test "a circle through a hidden box is still enlarged, and colors the boxes that are left" {
  panels =
    viewer.panels(draw(study_of(nested(["a h", "h a", "i1 i2", "i2 i1"]), ["i"], ["h", "i*"])))
  expect panels[1].boxes.map(box => "{box.words} {box.role}") == ["a dangerous"]
  expect panels[1].arrows().is_empty() and panels[1].texts.has("These locks have no arrows:")
  expect panels[2..].map(card => follow_ring(card).join(" ")).sorted() == ["a h", "i1 i2"]
}

test "everything can be hidden" {
  file = draw(study_of(nested(["a b"]), hide: ["a", "b"]))
  expect viewer.panels(file)[1].boxes.is_empty() and not file.contains("NaN")
}

test "every lock is drawn once, whatever the log" (paths: List<(u8, u8, u8)>, enlarged: u8) {
  lines = paths.map(((a, b, c)) => "{a % 7} {b % 7} {c % 7}")
  log = nested(lines.map(line => line[..])) + "; t take alone"
  study = study_of(log, max_length: 3, max_enlarged: enlarged)
  file = draw(study)
  expect file.count("class=\"lock small") == study.trace.locks.count() and not file.contains("NaN")
}

fn node_in(box: Label) -> Int { model.end_named(box.words) }

fn ends_of(arrow: DrawnArrow) -> (Int, Int) { (node_in(arrow.from), node_in(arrow.to)) }

fn check_hierarchy(panel: Panel, slow: Model) {
  expect panel.boxes.map(node_in).sorted() == slow.shown_boxes()
  for box in panel.boxes {
    expect box.role
      == slow.worst_role(circle => circle.any(end => slow.box_of(end) == node_in(box)))
  }

  for arrow in panel.arrows() {
    (from, to) = ends_of(arrow)
    own = slow.occurrences_of(from, to)
    expect not own.is_empty() and arrow.tag.words == "{own[0].line}"
    expect arrow.hint[0].starts_with("{arrow.from.words} → {arrow.to.words}, seen {own.size} time")
    expect arrow.hint[1..]
      == [own[0].held_line, own[0].line].map(number => "{number}: {slow.lines[number - 1]}")

    role = slow.worst_role(circle => model.is_on(circle, from, to))
    expect arrow.role == role and arrow.tag.role == role
    expect role != "orderly" or arrow.from.center.y < arrow.to.center.y
    word = if role == "orderly" { "no circle" } else { role[..] }
    expect panel.legend.any(((shown, words)) => shown == role and words.contains(word))
  }
}

// An arrow is only left out if it's hidden, a chain that's drawn implies it, it's on a short
// circle, or it's inside a class.
fn check_omissions(panel: Panel, slow: Model) {
  drawn = panel.arrows().map(ends_of)
  downward = panel.arrows().filter(arrow => arrow.from.center.y < arrow.to.center.y).map(ends_of)
  var implied = 0, closing = 0, inside = 0
  for (from, to) in slow.shown_arrows().filter(ends => not drawn.has(ends)) {
    if slow.is_in_class(from) {
      inside += 1
    } else if from != to and model.has_chain(downward, from, to) {
      implied += 1
    } else {
      expect slow.short_circles.any(circle => model.is_on(circle, from, to))
      closing += 1
    }
  }

  prose = panel.texts.join(" ")
  expect drawn.size + implied + closing + inside == slow.shown_arrows().size
  expect prose.contains("Not drawn: ") == (implied + closing + inside > 0)
  expect prose.contains("Not drawn: {implied.with_noun("arrow", "arrows")} implied")
    == (implied + closing > 0)
  expect prose.contains(" {inside.with_noun("arrow", "arrows")} inside a class") == (inside > 0)
  expect prose.contains(", and {closing} on circles") == (closing > 0)
}

// The locks that you pass by following a ring's arrows until you're back at the start.
fn follow_ring(card: Panel) -> List<Text> {
  arrows = card.arrows()
  var names: List<Text> = [arrows[0].from.words]
  for _ in arrows {
    leaving = arrows.filter(arrow => arrow.from.words == names[names.size - 1])
    expect leaving.size == 1
    names.push(leaving[0].to.words)
  }

  last = names.pop()
  expect last == names[0] and names.sorted() == card.boxes.map(box => copy box.words).sorted()
  names
}

// --recursive is advised just if it would excuse the take that's quoted.
fn check_advice(card: Panel, slow: Model) {
  prose = card.texts.join(" ")
  is_retake = card.boxes.size == 1
  would_help = card.quotes.all(quote => not quote.is_tagged or slow.is_excusable(quote.number))
  expect prose.contains("use --recursive") == (is_retake and would_help)
  expect prose.contains("in the other mode. --recursive doesn't") == (is_retake and not would_help)
}

// Returns the card's circle.
fn check_card(card: Panel, slow: Model) -> List<Int> {
  circle = follow_ring(card).map(name => model.end_named(name))
  verdict = slow.verdict(circle)
  expect card.texts[0].ends_with(": {verdict}") and card.is_fenced == (verdict == "protected")
  expect (card.boxes + card.tags).all(label => label.role == verdict)
  expect card.is_fenced == slow.protectors(circle)
    .any(lock => card.texts.has("under {model.name_of(slow.classes, lock)}"))

  for quote in card.quotes { expect quote.text == slow.lines[quote.number - 1] }
  for arrow in card.arrows() {
    own = slow.occurrences_of(node_in(arrow.from), node_in(arrow.to))
    expect not own.is_empty() and arrow.tag.words == "{own[0].line}" and arrow.role == verdict
    expect card.quotes.any(quote => quote.number == own[0].line and quote.is_tagged)
    expect card.quotes.any(quote => quote.number == own[0].held_line and not quote.is_tagged)
  }

  check_advice(card, slow)
  model.lowest_first(circle)
}

fn check_cards(cards: [Panel], slow: Model, max_enlarged: Size) {
  shown = cards.map(card => check_card(card, slow))
  expect Set.of(shown).size == shown.size and shown.all(circle => slow.short_circles.has(circle))

  // Sorting puts "dangerous" before "protected".
  verdicts = slow.short_circles.map(circle => slow.verdict(circle)).sorted()
  expect shown.map(circle => slow.verdict(circle)) == verdicts.first_items(max_enlarged)
}

// The picture never looks safer than the log is.
fn check_header(header: Panel, slow: Model, max_length: Int, max_enlarged: Size) {
  count = slow.short_circles.size
  dangerous = slow.short_circles.count(circle => slow.verdict(circle) == "dangerous")
  headline = header.texts[0]
  expect headline.starts_with("{dangerous} dangerous circle")
  expect headline.ends_with(", {count - dangerous} protected")

  boot_count = slow.boots.count(steps => not steps.is_empty())
  expect header.texts[1].ends_with(", {boot_count.with_noun("boot", "boots")}")
    == (slow.boots.size > 1)

  prose = header.texts.join(" ")
  named = Set.of(slow.boots.join([]).map(step => step.lock))
  sizes = List.filled_by(model.prefixes.size, at => {
    size = named.count(lock => slow.box_of(lock) == model.model_locks + at)
    "{model.prefixes[at]}* ({size.with_noun("lock", "locks")})"
  })

  expect header.texts[1].contains(
    ", {named.size.with_noun("lock", "locks")}, {slow.arrows().size} arrow"
  )
  expect (header.texts.get(2) == "Classes: {sizes.join(", ")}")
    == (slow.classes != model.no_classes)
  if slow.circles.size > count {
    expect headline.contains("of up to {max_length} lock")
    expect prose.contains("circles of more than {max_length} lock")
  }

  expect prose.contains("Counted but not shown: {count - max_enlarged} circle")
    == (count > max_enlarged)
  for lock in 0..model.model_locks {
    expect prose.contains("{lock} isn't trusted") == slow.doubted.has(lock)
  }

  unheld = slow.unheld_releases()
  expect prose.contains("Ignored {unheld} release") == (unheld > 0)
}

fn check_hidden_counts(header: Panel, slow: Model) {
  counts = Set.of(slow.hide).map(
    named => "{model.name_of(slow.classes, named)} ({slow.hidden_by(named).size.with_noun("arrow", "arrows")})"
  )
  prose = header.texts.join(" ")
  expect prose.contains("Hidden: {counts.join(", ")}") == not slow.hide.is_empty()
}

// Returns the colors of the hierarchy's arrows.
fn check_picture(
  boots: Boots,
  recursive: Recursive,
  max_length: ModelLength,
  max_enlarged: Size,
  classes: Classes = model.no_classes,
  hide: Hide = [],
) -> List<Text> {
  replayed = replay_boots(boots, recursive, classes)
  study = Study.new(replayed, max_length, max_enlarged, names_to_hide(hide, classes))
  panels = viewer.panels(draw(study))
  slow = Model.new(boots, recursive, max_length, classes, hide)
  check_header(panels[0], slow, max_length, max_enlarged)
  check_hidden_counts(panels[0], slow)
  check_hierarchy(panels[1], slow)
  check_omissions(panels[1], slow)
  check_cards(panels[2..], slow, max_enlarged)
  panels[1].arrows().map(arrow => copy arrow.role)
}

// Working or slightly damaged logs, each with its seed.
fn sample_logs(is_damaged: Bool) -> List<(u64, List<Step>)> {
  List.filled_by(40, at => {
    seed = u64(at)
    (seed, if is_damaged { model.damaged_log(seed) } else { model.working_log(seed) })
  })
}

// Checks each sample log's picture, with options that vary by its seed. Returns the arrows' colors.
fn check_samples(
  is_damaged: Bool,
  recursive: Recursive,
  has_classes: Bool = false,
  has_hidden: Bool = false,
) -> List<Text> {
  sample_logs(is_damaged).flat_map(
    ((seed, steps)) => check_picture(
      [steps],
      recursive,
      max_length: 2 + Int(seed % 3),
      max_enlarged: if seed % 4 == 0 { 1 } else { 100 },
      classes: if has_classes { model.random_classes(seed) } else { model.no_classes },
      hide: if has_hidden { model.random_hide(seed) } else { [] },
    )
  )
}

test "the picture of any log shows what the model finds" (
  steps: List<Step>,
  recursive: Recursive,
  max_length: ModelLength,
  max_enlarged: u8,
) {
  _ = check_picture([steps], recursive, max_length, max_enlarged)
}

test "pictures of working and damaged logs show what the model finds, and have every color" {
  colors = check_samples(is_damaged: each(false, true), recursive: [3])
  for role in Role.all { expect colors.count(color => color == role.name) >= 10 }
}

test "the picture of any three events on one lock, recursive or not, shows what the model finds" {
  verbs = [each(Verb.all), each(Verb.all), each(Verb.all)]
  recursive: Recursive = if each(false, true) { [0] } else { [] }
  _ = check_picture([verbs.map(verb => Step { task: 0, verb, lock: 0 })], recursive, 1, 1)
}

test "the picture of any log of several boots shows what the model finds" (
  boots: [List<Step>; 3],
  recursive: Recursive,
  seed: u64,
) {
  _ = check_picture(copy boots[..], recursive, 4, 100)
  _ = check_picture(model.frozen_boots(seed), recursive, 4, 100)
}

test "the picture of any log shows what the model finds, whichever classes its locks are in" (
  steps: List<Step>,
  recursive: Recursive,
  max_length: ModelLength,
  max_enlarged: u8,
  classes: Classes,
) {
  _ = check_picture([steps], recursive, max_length, max_enlarged, classes)
}

test "pictures of working and damaged logs with classes show what the model finds" {
  _ = check_samples(is_damaged: each(false, true), recursive: [3], has_classes: true)
}

test "the picture of any log shows what the model finds, whatever is hidden" (
  steps: List<Step>,
  max_length: ModelLength,
  max_enlarged: u8,
  classes: Classes,
  hide: Hide,
) {
  _ = check_picture([steps], [], max_length, max_enlarged, classes, hide)
}

test "pictures of damaged logs with hidden boxes show what the model finds" {
  _ = check_samples(
    is_damaged: true,
    recursive: [],
    has_classes: each(false, true),
    has_hidden: true,
  )
}

// How many rows of boxes lie between an arrow's ends.
fn rows_passed(panel: Panel, arrow: DrawnArrow) -> Int {
  top = min(arrow.from.center.y, arrow.to.center.y)
  bottom = max(arrow.from.center.y, arrow.to.center.y)
  levels = panel.boxes.map(box => box.center.y).filter(y => top < y < bottom)
  Set.of(levels.map(y => y.bits())).size
}

// A log's hierarchy with all of its arrows, the panels that it gets with less room, and its model.
data Crowded { whole: Panel, panels: List<Panel>, slow: Model }

// Draws each sample log with less room, and returns those that don't fit in it. Their pictures are
// still true, and the others' are unchanged.
fn crowded_samples(is_damaged: Bool, room: Room) -> List<Crowded> {
  var crowded = List<Crowded>()
  for (_, steps) in sample_logs(is_damaged) {
    study = Study.new(replay_boots([steps], []), 3, 2)
    whole = viewer.panels(draw(study))[1]
    expect not whole.texts.join(" ").contains("--class")

    file = draw(study, room)
    passed = whole.arrows().sum(arrow => rows_passed(whole, arrow))
    if passed <= room.max_passed and whole.arrows().size <= room.max_count {
      expect file == draw(study)
      continue
    }

    (panels, slow) = (viewer.panels(file), Model.new([steps], [], 3))
    check_header(panels[0], slow, 3, 2)
    check_hierarchy(panels[1], slow)
    check_cards(panels[2..], slow, 2)
    crowded.push(Crowded { whole, panels, slow })
  }

  expect crowded.size >= 5
  crowded
}

test "a hierarchy with no room for its long arrows says how many are missing, and is still true" {
  max_passed = each(0, 2, 5)
  for sample in crowded_samples(is_damaged: false, room: Room { max_passed }) {
    Crowded { whole, panels, slow } = sample
    drawn = panels[1].arrows()
    room = max_passed - drawn.sum(arrow => rows_passed(panels[1], arrow))
    missing = whole.arrows().filter(arrow => not drawn.map(ends_of).has(ends_of(arrow)))
    expect room >= 0 and missing.all(arrow => rows_passed(whole, arrow) > room)

    prose = panels[1].texts.join(" ")
    expect prose.contains("Not drawn: {slow.arrows().size - drawn.size} arrow")
    expect prose.contains("no room") and not prose.contains("implied")
  }
}

test "a hierarchy with too many arrows keeps the most needed, says so and suggests --class" {
  max_count: ArrowCount = each(0, 3, 7)
  for sample in crowded_samples(is_damaged: true, room: Room { max_count }) {
    Crowded { whole, panels, slow } = sample
    enlarged = panels[2..].flat_map(card => card.arrows().map(ends_of))
    order = Map.of(
      whole.arrows(),
      arrow => (ends_of(arrow), (not enlarged.has(ends_of(arrow)), rows_passed(whole, arrow))),
    )
    expect panels[1].arrows().map(arrow => order[ends_of(arrow)]).sorted()
      == order.values().sorted()[..max_count]

    left_out = (slow.arrows().size - max_count).with_noun("arrow", "arrows")
    expect panels[1].texts.join(" ").contains(
      "Not drawn: {left_out}, since there's only room for {max_count}. --text lists every arrow. Use --class "
    )
  }
}
