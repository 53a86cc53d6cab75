import ./samples { bytes_of, nested, replay }

// How many arrows each name hid, and then the arrows that are left.
fn outcome(paths: [Str], names: [Text], classes: [Text] = []) -> Text {
  trace = replay(nested(paths), classes: classes)
  hidden = Hidden.new(trace.locks, bytes_of(names))
  counts = hidden.counts(trace.locks, trace.arrows).map(((name, count)) => "{name}={count}")
  shown = hidden.shown_arrows(trace.arrows)
    .map(((from, to)) => "{trace.locks.name(from)}>{trace.locks.name(to)}")
  (counts + shown).join(" ")
}

test "a hidden lock's arrows go with it, whether they lead in, out or back to it" {
  expect outcome(["a b c", "b b"], []) == "a>b a>c b>c b>b"
  expect outcome(["a b c", "b b"], ["b"]) == "b=3 a>c"
}

test "a name is given once, in order, and an arrow between two hidden boxes counts for both" {
  expect outcome(["a b", "c b"], ["b", "z", "a", "b"]) == "b=2 z=0 a=1"
}

test "only a box's whole name hides it" {
  name = each("hea", "heap2", "Heap", "heap*", "h*", "i", "i1")
  expect outcome(["i1 i2 heap"], [name], ["i"]) == "{name}=0 i1>i2 i*>heap"
}

test "a hidden class takes the arrows inside it along, but not those of a longer prefix" {
  expect outcome(["a i1 i2", "io1 io2", "a i"], ["i*"], ["i", "io"]) == "i*=2 io1>io2 a>i"
}

test "a name that a class and a lock in no class share hides both, and counts an arrow once" {
  expect outcome(["i* i1", "a i*", "a i2", "a b"], ["i*"], ["i", "i*"]) == "i*=3 a>b"
}

test "names are compared byte for byte, even if they'd be shown alike" {
  var locks = Locks.new([])
  numbers = [locks.number([0xfe]), locks.number([0xff])]
  hidden = Hidden.new(locks, [[0xff]])
  expect numbers.map(lock => hidden.has(lock)) == [false, true]
}
