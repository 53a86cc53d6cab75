import ./samples { nested, replay }

fn picture_of(lines: Str) -> Text { draw(Study.new(replay(lines), 4, 100)) }

test "a dangerous circle is drawn with its lines, and the one that lacks the outer lock" {
  file = picture_of(nested(["g a b", "g b a", "b a"]))
  expect file.contains(each(">Circle 1: dangerous<", ">t0 take b<", ">t1 take a<", ">t2 take a<"))
  expect not file.contains("class=\"fence\"")
}

test "a protected circle is fenced in by its protector" {
  file = picture_of(nested(["g a b", "g b a"]))
  expect file.contains(each(">Circle 1: protected<", ">under g<", ">t1 take g<"))
  expect not file.contains("Circle 2")
}

test "the caveats are on the picture" {
  expect picture_of("booting; t take a").contains("Skipped 1 line with no lock event")
}

test "rings of any size, with names of any length, can be drawn" {
  count = each(1, 2, 3, 4, 9)
  stem = "x".repeat(each(0, 10, 200))
  paths = List.filled_by(count, at => "{stem}{at} {stem}{(at + 1) % count}")
  file = draw(Study.new(replay(nested(paths.map(path => path[..]))), 9, 100))
  expect file.count("class=\"lock large dangerous\"") == count and not file.contains("NaN")
}

test "an arrow in the hierarchy quotes the lines that it cites" {
  expect picture_of(nested(["a b", "a b"]))
    .contains("a → b, seen 2 times\n1: t0 take a\n2: t0 take b<")
}

test "it says which arrows aren't drawn" {
  expect picture_of(nested(["a b c"])).contains("Not drawn: 1 arrow implied by a chain above.")
  expect draw(Study.new(replay(nested(["a b c", "c a"])), 4, 0))
    .contains("Not drawn: 1 arrow implied by a chain above, and 1 on circles that aren")
}

test "every lock is drawn once, whatever the log" (paths: List<(u8, u8, u8)>, enlarged: u8) {
  lines = paths.map(((a, b, c)) => "{a % 7} {b % 7} {c % 7}")
  study = Study.new(replay(nested(lines.map(line => line[..])) + "; t take alone"), 3, enlarged)
  file = draw(study)
  expect file.count("class=\"lock small") == study.trace.locks.count() and not file.contains("NaN")
}
