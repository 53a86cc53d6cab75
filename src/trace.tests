import ./samples { nested, replay }

// Each arrow, with its count and the lines of its witnesses.
fn Trace.summary(self) -> Text {
  @arrows.by_ends
    .map(((from, to), arrow) => {
      lines = arrow.witnesses.map(each => each.taken.line.number)
      "{@locks.name(from)}>{@locks.name(to)} x{arrow.count} {lines}"
    })
    .sorted()
    .join(", ")
}

test "each held lock gets an arrow to the one that's taken" {
  expect replay(nested(["a b c", "a b"])).summary() == "a>b x2 [2], a>c x1 [3], b>c x1 [3]"
}

test "hand-over-hand locking links only the neighbors" {
  lines = "t take a; t take b; t release a; t take c; t release b; t take d"
  expect replay(lines).summary() == "a>b x1 [2], b>c x1 [4], c>d x1 [6]"
}

test "tasks don't share what they hold, and every line is numbered" {
  expect replay("t take a; ; # note; u take b; booting; t take c").summary() == "a>c x1 [6]"
}

test "a try-lock is held, but no arrow leads to it" {
  expect replay("t take a; t try-take b; t take c").summary() == "a>c x1 [3], b>c x1 [3]"
}

test "an occurrence that rules out a guard is kept as a witness" {
  expect replay(nested(["g a b", "g a b", "a b", "a b"])).summary().starts_with("a>b x4 [3, 14],")
}

test "taking a lock again is an arrow to itself, unless it's recursive" {
  lines = "t take a; t take b; t take a; t release a; t release b; t take c"
  expect replay(lines).summary() == "a>a x1 [3], a>b x1 [2], a>c x1 [6]"
  expect replay(lines, ["a"]).summary() == "a>b x1 [2], a>c x1 [6]"
  expect replay("t take-shared a; t take a", ["a"]).summary() == "a>a x1 [2]"
}

test "names that aren't UTF-8 stay apart" {
  var trace = Trace.new([])
  for byte in [u8(0xfe), 0xff] {
    trace.add_line(CapturedLine.new(concat(["t take ", [byte]]), is_first: false))
  }

  expect trace.locks.count() == 2
}

test "skipped lines and releases of unheld locks are counted" {
  trace = replay("# note; booting; t release a; t ta; t take a")
  expect trace.skipped == Tally { count: 2, first: Citation { number: 2, text: "booting" } }
  expect trace.unheld_releases.count == 1 and trace.unheld_releases.first?.number == 3
}

test "nothing stays held across a boot, and the boots' arrows are pooled" {
  lines = "t take a; t take b; up; t take c; up; u take a; u take b"
  expect replay(lines, boot: ["up"]).summary() == "a>b x2 [2]"
  expect replay(lines).summary() == "a>b x2 [2], a>c x1 [4], b>c x1 [4]"
}

test "a marking line is never an event, and is skipped unless it's a comment or blank" {
  for (line, skipped) in [("\tup", 1), ("t take b\tup", 1), ("# a\tb", 0), (" \t", 0)] {
    trace = replay("t take a; {line}; t take c", boot: ["\t"])
    expect trace.summary() == "" and trace.event_count == 2 and trace.skipped.count == skipped
  }
}

test "a class stands in for its locks, and their occurrences are pooled" {
  lines = nested(["i1 b1", "i2 b2", "b1 x", "x i3"])
  expect replay(lines, classes: ["i", "b"]).summary()
    == "b*>x x1 [10], i*>b* x2 [2, 6], x>i* x1 [14]"
}

test "an arrow inside a class keeps its locks' names, as does one from a lock to itself" {
  lines = "t take i1; t take i2; t take i1"
  expect replay(lines, classes: ["i"]).summary() == "i1>i1 x1 [3], i1>i2 x1 [2]"
}

test "a take is one occurrence, and cites the lock of the class that was held longest" {
  // Releasing x moves i3 to the front of the held set.
  lines = "t take x; t try-take i2; t try-take i1; t try-take i3; t release x; t take y"
  trace = replay(lines, classes: ["i"])
  expect trace.summary() == "i*>y x1 [6]"
  for (from, _), arrow in trace.arrows.by_ends {
    expect arrow.first().held.longest(from).line.number == 2
  }
}

test "a class's locks are held, released and doubted one by one" {
  trace = replay("t take i1; u take i2; t release i2; u take x; t take y", classes: ["i"])
  expect trace.summary() == "i*>x x1 [4], i*>y x1 [5]" and trace.locks.count() == 4
  expect trace.audit.doubts.map((lock, _) => trace.locks.name(lock)) == ["i2"]
}

test "naming a class as recursive excuses just its own locks" {
  names = ["i1", "i2", "i", "i_t1", "i*"]
  lines = names.map(name => "t{name} take {name}; t{name} take {name}").join("; ")
  expect replay(lines, ["i*"], classes: ["i", "i_t"]).summary() == "i>i x1 [6], i_t1>i_t1 x1 [8]"
  expect replay(lines, ["i1"], classes: ["i"]).arrows.by_ends.size == 4
  expect replay(lines, ["i*"]).arrows.by_ends.size == 4
  expect replay("t take-shared i1; t take i1", ["i*"], classes: ["i"]).summary() == "i1>i1 x1 [2]"
}
