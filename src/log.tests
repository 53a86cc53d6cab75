fn reads_as(line: Str, task: Str, action: Action, lock: Str) -> Bool {
  parse(line) is :event(event) and event == Event { task: task.bytes, action, lock: lock.bytes }
}

test "each verb is read as its action" {
  expect reads_as("t take a", "t", :acquire(:exclusive, true), "a")
  expect reads_as("t take-shared a", "t", :acquire(:shared, true), "a")
  expect reads_as("t try-take a", "t", :acquire(:exclusive, false), "a")
  expect reads_as("t try-take-shared a", "t", :acquire(:shared, false), "a")
  expect reads_as("t release a", "t", :release, "a")
  expect reads_as("t release-shared a", "t", :release, "a")
}

test "prefixes, spacing and trailing words are ignored" {
  expect reads_as("[  1.5] [cpu0]\t7   release inode[3] fs.c:80", "7", :release, "inode[3]")
}

test "blank lines and lines that start with # are comments" {
  expect parse(each("", " \t", "# t take a", " #")) is :comment
}

test "other messages, and events that were cut short, aren't events" {
  expect parse(each("t take", "[1.5] take a", "[1.5", "t tak a", "this may take a while")) is :other
}

test "a damaged line is an event only if its names are there" (position: u8, byte: u8) {
  var line = copy "[1.5] shell take inode fs.c:80".bytes
  line[Int(position) % line.size] = byte
  if parse(line) is :event(event) {
    expect line.contains(event.task) and line.contains("take") and line.contains(event.lock)
  }
}
