import ./model { Model, ModelLength, Recursive, Step }
import ./samples { nested, replay }
import ./viewer { DrawnArrow, Label, Panel }

fn picture_of(lines: Str) -> Text { draw(Study.new(replay(lines), 4, 100)) }

test "a dangerous circle is drawn with its lines, and the one that lacks the outer lock" {
  file = picture_of(nested(["g a b", "g b a", "b a"]))
  expect file.contains(each(">Circle 1: dangerous<", ">t0 take b<", ">t1 take a<", ">t2 take a<"))
  expect not file.contains("class=\"fence\"")
}

test "a protected circle is fenced in by its protector" {
  file = picture_of(nested(["g a b", "g b a"]))
  expect file.contains(each(">Circle 1: protected<", ">under g<", ">t1 take g<"))
  expect not file.contains("Circle 2")
}

test "the caveats are on the picture" {
  expect picture_of("booting; t take a").contains("Skipped 1 line with no lock event")
}

test "rings of any size, with names of any length, can be drawn" {
  count = each(1, 2, 3, 4, 9)
  stem = "x".repeat(each(0, 10, 200))
  paths = List.filled_by(count, at => "{stem}{at} {stem}{(at + 1) % count}")
  file = draw(Study.new(replay(nested(paths.map(path => path[..]))), 9, 100))
  expect file.count("class=\"lock large dangerous\"") == count and not file.contains("NaN")
}

test "an arrow in the hierarchy quotes the lines that it cites" {
  expect picture_of(nested(["a b", "a b"]))
    .contains("a → b, seen 2 times\n1: t0 take a\n2: t0 take b<")
}

test "it says which arrows aren't drawn" {
  expect picture_of(nested(["a b c"])).contains("Not drawn: 1 arrow implied by a chain above.")
  expect draw(Study.new(replay(nested(["a b c", "c a"])), 4, 0))
    .contains("Not drawn: 1 arrow implied by a chain above, and 1 on circles that aren")
}

test "every lock is drawn once, whatever the log" (paths: List<(u8, u8, u8)>, enlarged: u8) {
  lines = paths.map(((a, b, c)) => "{a % 7} {b % 7} {c % 7}")
  study = Study.new(replay(nested(lines.map(line => line[..])) + "; t take alone"), 3, enlarged)
  file = draw(study)
  expect file.count("class=\"lock small") == study.trace.locks.count() and not file.contains("NaN")
}

fn lock_in(box: Label) -> Int {
  box.words.to_int() else panic("the model's locks are numbers")
}

fn ends_of(arrow: DrawnArrow) -> (Int, Int) { (lock_in(arrow.from), lock_in(arrow.to)) }

fn check_hierarchy(panel: Panel, slow: Model) {
  expect panel.boxes.map(lock_in).sorted()
    == Set.of(slow.steps.map(step => step.lock)).keys().sorted()
  for box in panel.boxes {
    expect box.role == slow.worst_role(circle => circle.has(lock_in(box)))
  }

  for arrow in panel.arrows() {
    (from, to) = ends_of(arrow)
    own = slow.occurrences_of(from, to)
    expect not own.is_empty() and arrow.tag.words == "{own[0].line}"
    expect arrow.hint[0].starts_with("{from} → {to}, seen {own.size} time")
    expect arrow.hint[1..]
      == [own[0].held_line, own[0].line].map(number => "{number}: {slow.steps[number - 1].line()}")

    role = slow.worst_role(circle => model.is_on(circle, from, to))
    expect arrow.role == role and arrow.tag.role == role
    expect role != "orderly" or arrow.from.center.y < arrow.to.center.y
    word = if role == "orderly" { "no circle" } else { role[..] }
    expect panel.legend.any(((shown, words)) => shown == role and words.contains(word))
  }

  check_omissions(panel, slow)
}

// An arrow is only left out if a chain that's drawn implies it, or it's on a short circle.
fn check_omissions(panel: Panel, slow: Model) {
  drawn = panel.arrows().map(ends_of)
  downward = panel.arrows().filter(arrow => arrow.from.center.y < arrow.to.center.y).map(ends_of)
  var implied = 0, closing = 0
  for (from, to) in slow.arrows().filter(ends => not drawn.has(ends)) {
    if from != to and model.has_chain(downward, from, to) {
      implied += 1
    } else {
      expect slow.short_circles.any(circle => model.is_on(circle, from, to))
      closing += 1
    }
  }

  prose = panel.texts.join(" ")
  expect drawn.size + implied + closing == slow.arrows().size
  expect prose.contains("Not drawn: {implied} arrow") == (implied + closing > 0)
  expect prose.contains(", and {closing} on circles") == (closing > 0)
}

// Returns the colors of the hierarchy's arrows.
fn check_picture(
  steps: [Step],
  recursive: Recursive,
  max_length: ModelLength,
  max_enlarged: Size,
) -> List<Text> {
  replayed = replay(steps.map(step => step.line()).join("; "), recursive.map(lock => "{lock}"))
  panels = viewer.panels(draw(Study.new(replayed, max_length, max_enlarged)))
  slow = Model.new(steps, recursive, max_length)
  check_hierarchy(panels[1], slow)
  panels[1].arrows().map(arrow => copy arrow.role)
}

test "the picture of any log shows what the model finds" (
  steps: List<Step>,
  recursive: Recursive,
  max_length: ModelLength,
  max_enlarged: u8,
) {
  _ = check_picture(steps, recursive, max_length, max_enlarged)
}

test "so do pictures of working and slightly damaged logs, which have every color" {
  is_damaged = each(false, true)
  var colors = List<Text>()
  for seed in 0..40 {
    steps = if is_damaged { model.damaged_log(u64(seed)) } else { model.working_log(u64(seed)) }
    colors.append(check_picture(steps, [3], 2 + seed % 3, if seed % 4 == 0 { 1 } else { 100 }))
  }

  for role in Role.all { expect colors.count(color => color == role.name) >= 10 }
}
