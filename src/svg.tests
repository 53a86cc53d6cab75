test "a log line is cut into rows without losing anything" {
  expect code_rows("[  1] t take a", 5.5 * code_column) == ["[  1]", " t ta", "ke a"]
  expect code_rows("锁锁锁", 5.5 * code_column) == ["锁锁", "锁"]
}

test "a sentence wraps at spaces, and a long word is cut" {
  expect prose_rows("to a lengthy end", 5.5 * code_column) == ["to a", "lengt", "hy", "end"]
}

test "capitals need more room than small letters" {
  expect prose_rows("an an an", 9.0 * code_column) == ["an an an"]
  expect prose_rows("how it is", 9.0 * code_column) == ["how it is"]
  expect prose_rows("AN AN AN", 9.0 * code_column) == ["AN AN", "AN"]
  expect prose_rows("WWWWWWWW", 9.0 * code_column) == ["WWWW", "WWWW"]
}

test "wrapping loses nothing but spaces, and only cuts a word that has a row to itself" (
  text: Text,
  room: u8,
) {
  width = 30.0 + F64(room)
  rows = prose_rows(text, width)
  expect rows.join("").replace(" ", "") == printable(text).replace(" ", "")

  kept = rows.flat_map(row => row.words().map(word => copy word))
  for word in printable(text).words() {
    expect kept.has(word) or 25.0 * F64(word.char_count()) > width
  }
}

test "a long name keeps both of its ends" {
  expect label("inode_table") == "inode_table"
  expect label("inode_lock_at_0xffff888004a1c2f0") == "inode_lock_a…88004a1c2f0"
}

test "a name can't become markup" {
  var drawing = Drawing {}
  drawing.add(box(:small, :orderly, Point { x: 0.0, y: 0.0 }, "<b>&\u{1}\u{ffff}"))
  file = drawing.document("t")
  expect file.contains("&lt;b&gt;&amp;")
  expect not file.contains(each("<b>", "\u{1}", "\u{ffff}"))
}
