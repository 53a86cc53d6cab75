// The groups that --hide names, and the arrows that go with them.
import ./arrows { Arrows, Ends }
import ./locks { Locks, Node }

// `nodes` has each hidden group, and the locks of each hidden class.
pub type Hidden { names: Set<List<u8>>, nodes: Set<Node> }

pub fn Hidden.new(locks: Locks, names: [List<u8>]) -> Hidden {
  // A lock goes by the name of its group, so its own name doesn't hide one that's in a class.
  claim every node: Node {
    result.has(node) == (node < locks.node_count() and names.has(locks.group_name(node)))
  }

  var hidden = Hidden { names: Set.of(names), nodes: Set() }
  if names.is_empty() { return hidden }
  for node in 0..locks.node_count() {
    if hidden.names.has(locks.group_name(node)) { hidden.nodes.add(node) }
  }

  hidden
}

pub fn Hidden.has(self, node: Node) -> Bool { @nodes.has(node) }

pub fn Hidden.has_arrow(self, ends: Ends) -> Bool { @has(ends.0) or @has(ends.1) }

// The arrows that are left, in the order that they first occurred.
pub fn Hidden.shown_arrows(self, arrows: Arrows) -> List<Ends> {
  claim every ends: Ends {
    result.has(ends) == (arrows.by_ends.has(ends) and not @has(ends.0) and not @has(ends.1))
  }

  var shown = arrows.by_ends.keys()
  if not @nodes.is_empty() { shown.retain(ends => not @has_arrow(ends)) }
  shown
}

// Each name once, in the order given, with how many arrows it hid.
pub fn Hidden.counts(self, locks: Locks, arrows: Arrows) -> List<(Text, Int)> {
  if @names.is_empty() { return [] }
  var counts = Map.of(@names.keys(), name => (copy name, 0))
  for (from, to), _ in arrows.by_ends {
    if @has(from) { counts[locks.group_name(from)] += 1 }
    if @has(to) and locks.group_name(to) != locks.group_name(from) {
      counts[locks.group_name(to)] += 1
    }
  }

  counts.map((name, count) => (name.utf8_lossy(), count))
}
