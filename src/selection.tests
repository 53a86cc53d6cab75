import ./samples { nested, study_of }

fn drawn(paths: [Str], max_enlarged: Size) -> List<Text> {
  study = study_of(nested(paths), max_length: 2, max_enlarged: max_enlarged)
  Selection.new(study, Room {}).drawn
    .map(((from, to)) => study.name(from) + study.name(to))
    .sorted()
}

test "an implied arrow is drawn only if it's on an enlarged circle" {
  expect drawn(["a b c"], 9) == ["ab", "bc"]
  expect drawn(["a b c", "c a"], 9) == ["ab", "ac", "bc", "ca"]
  expect drawn(["a b c", "c a"], 0) == ["ab", "bc"]
}

test "a circle that was too long to search is still closed" {
  expect drawn(["a b", "b c", "c a"], 9) == ["ab", "bc", "ca"]
}

test "room goes to an enlarged circle first, and then to the shortest arrows" {
  study = study_of(
    nested(["a b", "b c", "c d", "x d", "y c", "p q r s", "s p"]),
    max_length: 2,
    max_enlarged: 9,
  )
  wanted = wanted_arrows(study).keys()
  for (max_passed, expected) in [(7, ""), (5, "xd"), (4, "xd yc"), (1, "ps sp xd")] {
    kept = Selection.new(study, Room { max_passed }).drawn
    missing = wanted.filter(ends => not kept.has(ends))
    expect missing.map(((from, to)) => study.name(from) + study.name(to)).sorted().join(" ")
      == expected
  }
}

test "of too many arrows, the enlarged and shortest are kept, and one that's too long takes no place" {
  study =
    study_of(nested(["x c", "a b", "b c", "p q r s", "s p", "z z"]), max_length: 2, max_enlarged: 9)
  cases: List<(Size, ArrowCount, Text, Crowding?)> = [
    (9, 9, "ab bc pq ps qr rs sp xc zz", none),
    (9, 8, "ab bc pq ps qr rs sp zz", :too_many),
    (9, 3, "ps sp zz", :too_many),
    (4, 8, "ab bc pq ps qr rs sp zz", :too_long),
    (0, 6, "ab bc pq qr rs zz", :too_long),
    (0, 1, "zz", :too_many),
  ]

  for (max_passed, max_count, expected, crowding) in cases {
    selection = Selection.new(study, Room { max_passed, max_count })
    names = selection.drawn.map(((from, to)) => study.name(from) + study.name(to))
    expect names.sorted().join(" ") == expected and selection.crowding == crowding
  }
}
