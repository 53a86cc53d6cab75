fn count(lock_count: Size, edges: [Ends], max_length: Length) -> Int {
  var found = 0, search = Search.new(lock_count, edges, max_length)
  while search.advance() { found += 1 }
  found
}

test "a ring is found only if it's short enough" {
  ring: List<Ends> = [(0, 1), (1, 2), (2, 0)]
  expect count(3, ring, 2) == 0 and count(3, ring, 3) == 1 and count(3, ring, Int.max_value()) == 1
}

test "each circle among five locks with every possible arrow is found" {
  var edges = List<Ends>()
  for from in 0..5 {
    for to in 0..5 { edges.push((from, to)) }
  }

  // There are 5, 10, 20, 30 and 24 circles of one to five locks.
  expect List.filled_by(5, at => count(5, edges, at + 1)) == [5, 15, 35, 65, 89]
}

test "a long ring is passed over quickly" {
  ring = List.filled_by(50_000, at => (Node(at), Node((at + 1) % 50_000)))
  expect count(50_000, ring, 4) == 0
}
