fn locks_with(prefixes: [Text]) -> Locks { Locks.new(prefixes.map(prefix => copy prefix.bytes)) }

// The name of each lock's group.
fn groups_of(prefixes: [Text], names: Str) -> Text {
  var locks = locks_with(prefixes)
  numbers = names.words().map(name => locks.number(name))
  numbers.map(lock => locks.name(locks.groups[lock])).join(" ")
}

test "a lock is in the class whose prefix it starts with" {
  expect groups_of(["inode"], "inode1 Inode2 my_inode3 ino inode_")
    == "inode* Inode2 my_inode3 ino inode*"
}

test "the longest prefix wins, whichever was given first" {
  prefixes: List<Text> = if each(false, true) { ["q", "q_io"] } else { ["q_io", "q"] }
  expect groups_of(prefixes, "q1 q_io1 q_i") == "q* q_io* q*"
}

test "a lock whose whole name is a prefix is in no class" {
  expect groups_of(["proc", "proc_table"], "proc proc1 proc_table") == "proc proc* proc_table"
}

test "a class is numbered just before its first lock, and a lock keeps its number" {
  var locks = locks_with(["b", "c"])
  expect "a c1 b1 c2 c1 a".words().map(name => locks.number(name)) == [0, 2, 4, 5, 2, 0]
  expect locks.groups == [0, 1, 1, 3, 3, 1] and locks.count() == 4
}

test "a lock that has its class's name isn't the class" {
  var locks = locks_with(["b"])
  expect "b1 b*".words().map(name => locks.number(name)) == [1, 2] and locks.is_in_class(2)
}

test "each class is given once, in order, even if it has no locks" {
  var locks = locks_with(["c", "b", "c", "a"])
  for name in "b1 c1 b2 b1 a x".words() { _ = locks.number(name) }
  expect locks.classes() == [("c*", 1), ("b*", 2), ("a*", 0)]
}

test "prefixes are compared byte for byte, even inside a character" {
  var locks = Locks.new([[0xc3], [0xfe], [0xff]])
  for name in [concat(["é"]), [0xff, 1], [0xff, 2]] { _ = locks.number(name) }
  expect locks.classes().map(((_, size)) => size) == [1, 0, 2]
}
