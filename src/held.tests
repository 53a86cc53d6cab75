// Takes the locks in order, on lines 1, 2 and so on.
fn holding(locks: [Lock]) -> Held {
  var held = Held.new()
  for at, lock in locks {
    line = Citation { number: at + 1, text: "" }
    held.add(Frozen.of(Take { task: 0, lock, group: lock, mode: :exclusive, line }))
  }

  held
}

fn Held.lines(self) -> List<Int> { @holds.map((_, hold) => hold.since.line.number).sorted() }

test "a release from the middle leaves the rest held" {
  var held = holding([7, 8, 9])
  expect held.release(8) and held.lines() == [1, 3]
  expect held.release(7) and held.lines() == [3]
  expect held.has_in_mode(9, :exclusive) and not held.has_in_mode(9, :shared)
}

test "a lock that was taken twice is held until its second release" {
  var held = holding([7, 8, 7])
  expect held.release(7) and held.lines() == [1, 2]
  expect held.release(7) and not held.has(7)
}

test "releasing a lock that isn't held changes nothing" {
  var held = holding([7])
  expect not held.release(8) and held.lines() == [1]
}
