import ./samples { nested, study_of }

test "a circle that's under its outer lock only at first is reported as dangerous" {
  expect write(study_of(nested(["g a b", "g b a", "b a", "x"]))) == """
    1 dangerous circle, 0 protected
    18 events, 4 tasks, 4 locks, 4 arrows

    Locks, outermost first
      1: g
      2: b
      3: a
      no arrows: x

    Circle 1, dangerous: a → b → a
      No one exclusive lock is known to cover every occurrence of these arrows.
      g covers some, but wasn't held exclusively at line 14.
      a → b, seen 1 time, first in task t0
        1: t0 take g
        2: t0 take a
        3: t0 take b
      b → a, seen 2 times, first in task t1
        7: t1 take g
        8: t1 take b
        9: t1 take a
      b → a, without g, in task t2
        13: t2 take b
        14: t2 take a

    Arrows
      g → a: line 2, held since line 1, seen 2 times
      g → b: line 3, held since line 1, seen 2 times
      a → b: line 3, held since line 2, seen 1 time
      b → a: line 9, held since line 8, seen 2 times

    """
}

test "a protected circle names its protector" {
  expect write(study_of(nested(["g a b", "g b a"])))
    .contains("Circle 1, protected: a → b → a\n  g was held exclusively in every occurrence")
}

test "the report warns of each kind of damage in a log" {
  text =
    write(study_of("u release z; " + nested(["g a b", "g b a"]).replace("t0 release g", "t0 rel")))
  expect text.contains("Skipped 1 line with no lock event, starting at line 5.")
  expect text.contains("Ignored 1 release of a lock that wasn't held, starting at line 1.")
  expect text.contains("g isn't trusted to protect a circle: two tasks held it at once")
  expect text.contains("g seems to, but two tasks held it at once, by lines 2 and 8.")
}

test "the report warns of a search that stopped short" {
  text = write(study_of(nested(["a b", "b c", "c a", "x x"]), max_length: 2, max_enlarged: 0))
  expect text.starts_with("1 dangerous circle of up to 2 locks, 0 protected\n")
  expect text.contains("There are circles of more than 2 locks.")
  expect text.contains("Counted but not shown: 1 circle.")
}

test "each doubt names its line" {
  expect write(study_of("t take g; t try-take g")).contains("its holder took it again on line 2.")
  expect write(study_of("t take g; ; u release g"))
    .contains("didn't hold it released it on line 3.")
}

test "control characters aren't passed on" {
  expect not write(study_of(nested(["a\u{1b}[2J b", "b a\u{1b}[2J"]))).contains("\u{1b}")
}

test "a lock's class is only given as the reason if nothing else stops it" {
  circle = nested(["d1 a b", "d1 b a"])
  for (lines, reason) in [
    (copy circle, "d1 seems to, but it's in the class d*."),
    (
      "{circle}; u release d1",
      "d1 seems to, but a task that didn't hold it released it on line 13.",
    ),
    ("{circle}; u take b; u take a", "d1 covers some, but wasn't held exclusively at line 14."),
  ] {
    expect write(study_of(lines, ["d"])).lines().filter(line => line.starts_with("  d1 "))
      == ["  {reason}"]
  }
}

test "an occurrence quotes a line once, even if it's of the cited lock and of a near miss" {
  expect write(study_of("t take i1; t take i2; t take x; t take i3", ["i"]))
    .contains("first in task t\n    1: t take i1\n    2: t take i2\n    3: t take x\n  x → i*")
}

test "a class is listed where the log first names one of its locks, and ranked as one lock" {
  paths = ["a z", "i1", "c1", "b z", "i2 i3 i4", "q", "e1 z", "c2"]
  expect write(study_of(nested(paths), ["e", "c", "i", "d"]))
    .contains("outermost first\n  1: a i* b e*\n  2: z\n  no arrows: c* q\n\n")
}

test "a hidden lock moves no other, even by leaving an arrow on a circle" {
  paths = ["a h", "a h", "h b", "h b", "b a"]
  expect write(study_of(nested(paths))).contains("  1: a\n  2: h\n  3: b\n\n")
  expect write(study_of(nested(paths), hide: ["h"])).contains("  1: b\n  2: a\n\n")
}

test "a circle through a hidden lock is still counted, and quoted whole" {
  expect write(study_of(nested(["a h", "h a"]), hide: ["h"])) == """
    1 dangerous circle, 0 protected
    8 events, 2 tasks, 2 locks, 2 arrows
    Hidden: h (2 arrows)

    Locks, outermost first
      no arrows: a

    Circle 1, dangerous: a → h → a
      No one exclusive lock is known to cover every occurrence of these arrows.
      a → h, seen 1 time, first in task t0
        1: t0 take a
        2: t0 take h
      h → a, seen 1 time, first in task t1
        5: t1 take h
        6: t1 take a

    Arrows

    """
}

test "a class that's left with only the arrows inside it is ranked first" {
  expect write(study_of(nested(["h i1 i2", "h j1"]), ["i", "j"], ["h"]))
    .contains("outermost first\n  1: i*\n  no arrows: j*\n\n")
}
