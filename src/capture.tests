test "stray bytes are dropped, even one that another interrupted" {
  line = each(
    "a\u{0}\u{0}b",
    "\u{feff}a\u{feff}b",
    "\u{1b}[1;32ma\u{1b}[mb\u{1b}[K",
    "a\u{1b}\u{0}[3\u{feff}1\u{1b}[0mmb",
  )
  expect without_strays(line) == "ab"
}

test "anything that only looks like a stray byte is kept" {
  line = each(
    "[0m",
    "\u{1b}0m",
    "\u{1b}[0",
    "\u{1b}[?25l",
    "\u{1b}[1 m",
    "\u{1b}[1~",
    "\u{1b}[é",
    "\u{fefe}",
  )
  expect without_strays(line) == line
}

test "only the log's opening mark is left out of the text that's quoted" {
  line = concat([each(copy "\u{feff}".bytes, [0xfe, 0xff], [0xff, 0xfe]), "a\u{0}\r\n"])
  expect CapturedLine.new(line, is_first: true).text == "a\u{0}\r"
  expect CapturedLine.new(line, is_first: false).text == line[..line.size - 1]
}

test "a line with no end is cut, unless it has only spaces and stray bytes" {
  expect CapturedLine.new("t take a\r", is_first: false).is_cut()
  expect not CapturedLine.new(each("t take a\n", " \r", "\u{0}\u{1b}[0m"), is_first: false).is_cut()
}
