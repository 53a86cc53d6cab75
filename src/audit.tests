import ./samples { replay }

fn doubts(lines: Str, recursive: [Text] = []) -> List<(Int, Reason)> {
  replay(lines, recursive, boot: ["boot"]).audit.doubts
    .map((_, doubt) => (doubt.line.number, doubt.reason))
}

test "a task that waits its turn raises no doubt" {
  expect doubts("t take g; u take g; t take a; t release g; u take b; u release g") == []
}

test "two holders at once are doubted, unless both share the lock" {
  expect doubts("t take g; t take a; u take g; u take b") == [(3, :overlap(1))]
  expect doubts("t take-shared g; t take a; u take g; u take b") == [(3, :overlap(1))]
  expect doubts("t take g; t take a; u take-shared g; u take b") == [(3, :overlap(1))]
  expect doubts("t take-shared g; t take a; u take-shared g; u take b") == []
}

test "a try-lock that succeeds on a held lock is doubted, since it can't have waited" {
  expect doubts("t take g; t take a; u try-take g; t release g; u take b") == [(3, :overlap(1))]
  expect doubts("t try-take g; u take g; u release g; t release g") == [(2, :overlap(1))]
  expect doubts("t try-take-shared g; u try-take-shared g") == []
  expect doubts("t take g; u try-take g; u release g; t release g") == []
}

test "taking a lock again is doubted, unless it's recursive and the mode is the same" {
  expect doubts("t take g; t take g") == [(2, :retaken)]
  expect doubts("t take g; t try-take g") == [(2, :retaken)]
  expect doubts("t take g; t take g; t release g; t release g; u take g; u take a", ["g"]) == []
  expect doubts("t take g; t take-shared g", ["g"]) == [(2, :retaken)]
}

test "a release by another task is doubted, but not one that the log begins with" {
  expect doubts("t take g; u release g") == [(2, :stray_release)]
  expect doubts("u release g; t take g") == []
}

test "a boot starts with no lock held, awaited or taken yet" {
  expect doubts("t take g; t take a; boot; u take g; u take b") == []
  expect doubts("t take g; boot; u try-take g; t take a") == []
  expect doubts("t take g; t take a; u take g; boot; u take b") == []
  expect doubts("t take g; boot; t take g") == []
  expect doubts("t take g; t release g; boot; u release g") == []
}

test "a lock's first doubt outlasts its boot" {
  expect doubts("t take g; u release g; boot; t take g; t take g") == [(2, :stray_release)]
}
