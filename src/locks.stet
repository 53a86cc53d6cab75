// Numbers the locks, and sorts them into classes. The whole program uses these words:
//
// - A *lock* is one that the log names.
// - A *class* stands in for the locks whose names start with a --class prefix.
// - A *node* is a lock or a class. Circles are found among the nodes.
// - An *end* is one of the two nodes that an arrow joins.
// - A lock's *group* is its class, or the lock itself if it's in none. A class is its own group.
// - A *box* is the shape that's drawn for a node. The hierarchy only has boxes for groups, but a
//   circle that's inside a class is enlarged with a box for each of its locks.
import ./arrows { Ends }

// Nodes are numbered from 0, in the order that the log first names them. A class comes just before
// its first lock. These types only say which nodes are meant, and the compiler lets them mix.
pub type Node = Size
pub type Lock = Node
pub type Group = Node

// The prefix of the class that a lock with this name is in.
fn prefix_of(prefixes: [List<u8>], name: [u8]) -> List<u8>? {
  claim (result is none)
    == (prefixes.has(name) or every prefix in prefixes { not name.starts_with(prefix) })
  claim if result is some(longest) {
    prefixes.has(longest) and name.starts_with(longest) and every prefix in prefixes {
      if name.starts_with(prefix) { prefix.size <= longest.size }
    }
  }

  if prefixes.has(name) { return none }
  try prefixes.filter(prefix => name.starts_with(prefix)).max_by(prefix => prefix.size)
}

fn class_name(prefix: [u8]) -> List<u8> { prefix + ['*'] }

// A lock may have the same name as a class, so they're looked up apart.
pub type Locks {
  pub readonly prefixes: List<List<u8>>,
  pub readonly groups: List<Group> = [],  // It has the group of each node.
  names: List<List<u8>> = [],
  by_name: Map<List<u8>, Lock> = Map(),
  by_prefix: Map<List<u8>, Group> = Map(),  // It has the classes that have a lock.
}
  // Each lock is in the class that its name puts it in, or else it's its own group.
  claim every name, lock in @by_name {
    @names.get(lock) == name and @groups.get(lock) == @group_for(name, lock)
  }

  // A class has a number that no lock has.
  claim every prefix, class in @by_prefix {
    @names.get(class) == prefix + ['*']
      and @groups.get(class) == class
      and every _, lock in @by_name { lock != class }
  }

  claim @names.size == @groups.size and every group in @groups { @groups.get(group) == group }

spec fn Locks.group_for(self, name: [u8], lock: Lock) -> Group? {
  if prefix_of(@prefixes, name) is some(prefix) { @by_prefix.get(prefix) } else { lock }
}

pub fn Locks.new(take prefixes: List<List<u8>>) -> Locks { Locks { prefixes } }

pub spec fn Locks.numbers(self, name: [u8], lock: Lock) -> Bool { @by_name.get(name) == lock }

pub spec fn Locks.has_lock(self, lock: Lock) -> Bool {
  any _, known in @by_name { known == lock }
}

// Whether every lock and class that `earlier` has is still the same.
pub spec fn Locks.extends(self, earlier: Locks) -> Bool {
  @prefixes == earlier.prefixes
    and (every name, lock in earlier.by_name { @numbers(name, lock) })
    and (every prefix, class in earlier.by_prefix { @by_prefix.get(prefix) == class })
    and every node, group in earlier.groups { @groups.get(node) == group }
}

fn Locks.class_number(edit self, prefix: [u8]) -> Group {
  if @by_prefix.get(prefix) is some(known) { return known }
  class = @groups.size
  @by_prefix[prefix] = class
  @names.push(class_name(prefix))
  @groups.push(class)
  class
}

pub fn Locks.number(edit self, name: [u8]) -> Lock {
  claim @numbers(name, result) and @extends(old self)

  if @by_name.get(name) is some(known) { return known }
  group = if prefix_of(@prefixes, name) is some(prefix) {
    @class_number(prefix)
  } else {
    @groups.size
  }

  lock = @groups.size
  @by_name[name] = lock
  @names.push(name)
  @groups.push(group)
  lock
}

// How many locks there are, without the classes.
pub fn Locks.count(self) -> Size { @by_name.size }

// How many locks and classes there are. A class that has no lock isn't counted.
pub fn Locks.node_count(self) -> Size { @groups.size }

pub fn Locks.name(self, node: Node) -> Text { @names[node].utf8_lossy() }

pub fn Locks.group_name(self, node: Node) -> [u8] {
  claim every name, known in @by_name {
    if known == node {
      if prefix_of(@prefixes, name) is some(prefix) {
        result == prefix + ['*']
      } else {
        result == name
      }
    }
  }

  @names[@groups[node]]
}

pub fn Locks.is_in_class(self, node: Node) -> Bool {
  claim every name, known in @by_name {
    if known == node { result == (prefix_of(@prefixes, name) is not none) }
  }

  @groups.get(node) is some(group) and group != node
}

// Only an arrow inside a class has one of that class's own locks as an end.
pub fn Locks.is_inside(self, ends: Ends) -> Bool {
  // Any other arrow leads from a group.
  claim if @groups.has(ends.0) { not result }

  @is_in_class(ends.0)
}

// Each class once, in the order given, with how many locks it has.
pub fn Locks.classes(self) -> List<(Text, Int)> {
  var sizes = List.filled(@groups.size, 0)
  for _, lock in @by_name { sizes[@groups[lock]] += 1 }
  Set.of(@prefixes).map(prefix => {
    size = if @by_prefix.get(prefix) is some(class) { sizes[class] } else { 0 }
    (class_name(prefix).utf8_lossy(), size)
  })
}
