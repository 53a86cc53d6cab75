import ./samples { nested, replay }

// The locks are numbered as they first appear.
fn ranking_of(paths: [Str]) -> Ranking {
  trace = replay(nested(paths))
  rank(trace.locks, trace.arrows, trace.arrows.by_ends.keys())
}

test "a lock is one rank below the deepest lock that's held around it" {
  expect ranking_of(["a b c", "a d", "e c", "f"]).ranks == [0, 1, 2, 1, 0, 0]
}

test "outer locks that are found late push the others down" {
  expect ranking_of(["a b c", "d a", "e d"]).ranks == [2, 3, 4, 1, 0]
}

test "the rarest arrow of a circle is the one that points up, even if it came first" {
  expect ranking_of(["c a", "a b c", "a b c"]).ranks == [2, 0, 1]
}

test "of two arrows that are as common, the later one points up" {
  expect ranking_of(["a b", "b a", "a a"]).ranks == [0, 1]
}

test "an arrow that a chain implies isn't direct" {
  ranking = ranking_of(["a b c d", "a e"])
  expect ranking.directly_inside(0) == [1, 4] and ranking.directly_inside(3) == []
}
