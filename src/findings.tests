import ./samples { nested, replay }

// Each kept circle's locks, followed by its protector and by a * if it's a detour.
fn worst(paths: [Str], max_kept: Size = 100, classes: [Text] = []) -> List<Text> {
  trace = replay(nested(paths), classes: classes)
  find(trace, 4, max_kept).worst.map(circle => {
    var text = circle.arrows.map(ends => trace.locks.name(ends.0)).join("")
    if circle.protector is some(lock) { text += "/{trace.locks.name(lock)}" }
    if circle.is_detour { text += "*" }
    text
  })
}

test "an orderly log has no circles" { expect worst(["a b c", "a c", "b c"]) == [] }

test "dangerous circles come first, and direct ones before detours" {
  paths = ["g p q", "g q p", "a b c", "c a", "w x", "x y", "y z", "z w", "s s"]
  expect worst(paths) == ["s", "ac", "wxyz", "abc*", "pq/g"]
  expect worst(paths, 2) == ["s", "ac"]
}

test "a protected shortcut doesn't explain a dangerous circle" {
  expect worst(["g a c", "g c a", "a b", "b c"]) == ["cab", "ac/g"]
}

test "circles that aren't kept are still counted and marked" {
  findings = find(replay(nested(["g a b", "g b a", "c d", "d c"])), 4, 0)
  expect findings.worst == [] and findings.dangerous_count == 1 and findings.protected_count == 1
  expect [(0, 1), (1, 2), (3, 4)].map(((from, to)) => findings.role((from, to)))
    == [:orderly, :protected, :dangerous]
}

test "the findings say when longer circles exist, or might" {
  ring = replay(nested(["a b", "b c", "c a"]))
  expect find(ring, 2, 9).longer is :yes and find(ring, 3, 9).longer is :no

  // Each pair is protected, but the ring through all three isn't.
  pairs = replay(nested(["f a b", "f b a", "g b c", "g c b", "h c a", "h a c"]))
  expect find(pairs, 2, 9).dangerous_count == 0 and find(pairs, 2, 9).longer is :maybe
  expect find(pairs, 3, 9).dangerous_count == 2
}

test "classes make a circle that their locks don't, but an arrow inside one is no circle" {
  expect worst(["i1 b1", "b2 i2"]) == []
  expect worst(["i1 b1", "b2 i2"], classes: ["i", "b"]) == ["i*b*"]
  expect worst(["i1 i2", "i2 i3"], classes: ["i"]) == []
}

test "a lock in a class only protects a circle that's inside a class" {
  classes: List<Text> = ["d", "i"]
  expect worst(["d1 i1 i2", "d1 i2 i1"], classes: classes) == ["i1i2/d1"]
  expect worst(["d1 x y", "d1 y x"], classes: classes) == ["xy"]
  expect worst(["d1 i1 x", "d1 x i1"], classes: classes) == ["i*x"]
  expect worst(["d1 g i1 x", "d1 g x i2"], classes: classes) == ["i*x/g"]
}

test "circles inside classes and among them are ordered and limited together" {
  paths = [
    "g i1 i2", "g i2 i1", "g b1 x", "g x b2", "i3 y", "y z", "z i4", "i5 i6", "i6 i5", "b3 b3",
  ]
  expect worst(paths, 4, ["i", "b"]).first_items(3) == ["b3", "i5i6", "i*yz"]
  expect worst(paths, 4, ["i", "b"]).size == 4 and worst(paths, 9, ["i", "b"]).size == 5
}
