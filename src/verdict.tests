import ./samples { nested, replay }

// Each log here names g, a and b first, so a is lock 1 and b is lock 2.
const there_and_back: List<Ends> = [(1, 2), (2, 1)]

fn protector_in(lines: Str) -> Text? {
  trace = replay(lines)
  trace.locks.name(try protector(trace.locks, trace.arrows, trace.audit.doubts, there_and_back))
}

test "one outer lock protects a circle" { expect protector_in(nested(["g a b", "g b a"])) == "g" }

test "a different lock around each arrow doesn't protect" {
  expect protector_in(nested(["g a b", "h b a"])) is none
}

test "a second outer lock still protects when the first is left out" {
  expect protector_in(nested(["g a", "b", "g h a b", "h b a"])) == "h"
}

test "one occurrence without the outer lock makes a circle dangerous, and is cited" {
  lines = nested(["g a b", "g b a", "g b a", "b a", "g b a"])
  expect protector_in(lines) is none

  arrows = replay(lines).arrows
  expect apparent_protectors(arrows, there_and_back) == [0]
  expect first_without(arrows, (2, 1), 0)?.taken.line.number == 20
  expect first_without(arrows, (1, 2), 0) is none
}

test "a shared lock doesn't protect" {
  expect protector_in(nested(["g a b", "g b a"]).replace("t1 take g", "t1 take-shared g")) is none
}

test "a lock that was released early doesn't protect" {
  lines = "{nested(["g a b"])}; u take g; u take b; u release g; u take a"
  expect protector_in(lines) is none
}

test "a lock whose release was lost doesn't protect" {
  expect protector_in(nested(["g a b", "g b a"]).replace("t0 release g", "t0 rel")) is none
}

test "a lock that a try-lock got past doesn't protect" {
  first = "t take g; t take a; t take b; t release b; t release a"
  expect protector_in("{first}; t release g; u try-take g; u take b; u take a") == "g"
  expect protector_in("{first}; u try-take g; t release g; u take b; u take a") is none
}
