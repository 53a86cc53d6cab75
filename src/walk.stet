// A depth-first walk through the circles that begin at one node.
import ./arrows { Ends }
import ./locks { Node }

// For each node, the nodes that its arrows lead to.
pub type Links = List<Set<Node>>

// An arrow's position among those that leave its first node, or -1 if there's no such arrow.
spec fn position(links: Links, ends: Ends) -> Int {
  if ends.0 < links.size { links[ends.0].position(ends.1) else -1 } else { -1 }
}

pub spec fn is_link(links: Links, ends: Ends) -> Bool {
  ends.0 < links.size and links[ends.0].has(ends.1)
}

// Whether each arrow begins where the one before it ends, and no node is left twice.
pub spec fn is_path(path: [Ends]) -> Bool {
  (every at in 1..path.size { path[at - 1].1 == path[at].0 }) and every at in 0..path.size {
    every before in 0..at { path[before].0 != path[at].0 }
  }
}

pub spec fn is_closed_path(path: [Ends]) -> Bool {
  path.size > 0 and is_path(path) and path[path.size - 1].1 == path[0].0
}

// `distances` says how many arrows it takes to get back to `start`, and the walk only enters the
// nodes that it has. `tried` counts the arrows that were tried from each node on the path.
pub type Walk {
  pub readonly links: Links,
  pub readonly max_length: Int,
  pub readonly start: Node = 0,
  pub readonly distances: Map<Node, Int> = Map(),
  pub readonly circle: List<Ends> = [],  // The latest one that was found.
  path: List<Ends> = [],
  tried: List<Size> = [],
  on_path: Set<Node> = Set(),
}
  claim @tried.size == @path.size + 1 or (@tried.is_empty() and @path.is_empty())
  claim is_path(@path) and (@path.is_empty() or @path[0].0 == @start)
  claim every at in 0..@path.size {
    every before in 0..at { @path[before].1 != @path[at].1 }
  }
  claim every node: Node {
    @on_path.has(node) == any ends in @path { ends.1 == node }
  }
  claim every at, ends in @path {
    ends.1 != @start
      and is_link(@links, ends)
      and is_near(@distances, ends.1, @max_length - at)
      and position(@links, ends) < (@tried.get(at) else 0)
  }

pub spec fn is_near(distances: Map<Node, Int>, node: Node, limit: Int) -> Bool {
  distances.get(node) is some(left) and left < limit
}

// Whether this is one of the circles that the walk is looking for.
pub spec fn Walk.wants(self, circle: [Ends]) -> Bool {
  is_wanted(@links, @start, @distances, @max_length, circle)
}

pub spec fn is_wanted(
  links: Links,
  start: Node,
  distances: Map<Node, Int>,
  max_length: Int,
  circle: [Ends],
) -> Bool {
  is_closed_path(circle)
    and circle[0].0 == start
    and (every ends in circle { is_link(links, ends) })
    and every at in 0..circle.size - 1 { is_near(distances, circle[at].1, max_length - at) }
}

// Whether the circle follows the path for `depth` arrows, and then takes one that hasn't been
// tried.
spec fn Walk.branches_at(self, circle: [Ends], depth: Int) -> Bool {
  0 <= depth < min(circle.size, @tried.size)
    and follows(circle, @path, depth)
    and position(@links, circle[depth]) >= @tried[depth]
}

spec fn follows(circle: [Ends], path: [Ends], depth: Int) -> Bool {
  depth <= min(circle.size, path.size) and every at in 0..depth { circle[at] == path[at] }
}

// Whether the walk has yet to find this circle.
pub spec fn Walk.is_ahead(self, circle: [Ends]) -> Bool {
  @wants(circle) and any depth in 0..@tried.size { @branches_at(circle, depth) }
}

pub fn Walk.new(take links: Links, max_length: Int) -> Walk {
  claim result.is_over() and identical(result.links, old links) and result.max_length == max_length

  Walk { links, max_length }
}

pub fn Walk.is_over(self) -> Bool { @tried.is_empty() }

pub fn Walk.restart(edit self, start: Node, take distances: Map<Node, Int>) {
  proved require @is_over()
  claim @start == start and identical(@distances, old distances)
  claim every circle: List<Ends> { @is_ahead(circle) == @wants(circle) }

  @start = start
  @distances = distances
  @tried.push(0)
}

fn Walk.tip(self) -> Node { @path.last()?.1 else @start }

spec fn Walk.is_next(self, ends: Ends) -> Bool {
  @tried.size > 0 and ends.0 == @tip() and position(@links, ends) == @tried[@path.size]
}

// Whether the circle follows the whole path, and then this arrow.
spec fn Walk.goes_by(self, circle: [Ends], ends: Ends) -> Bool {
  follows(circle, @path, @path.size) and circle.get(@path.size) == ends
}

fn Walk.pass_over(edit self, ends: ProofOnly<Ends>) {
  proved require @is_next(ends)
  claim every circle: List<Ends> {
    @is_ahead(circle) == ((old self).is_ahead(circle) and not (old self).goes_by(circle, ends))
  }

  @tried[@path.size] += 1
}

fn Walk.descend(edit self, ends: Ends) {
  proved require @is_next(ends) and ends.1 != @start and not @on_path.has(ends.1)
  proved require is_near(@distances, ends.1, @max_length - @path.size)
  claim every circle: List<Ends> { @is_ahead(circle) == (old self).is_ahead(circle) }

  spec top = @path.size
  @tried[@path.size] += 1
  @path.push(ends)
  @tried.push(0)
  @on_path.add(ends.1)

  // A circle that takes this arrow is still ahead, one level deeper.
  prove every circle: List<Ends> {
    if @wants(circle) {
      (old self).branches_at(circle, top)
        == (@branches_at(circle, top) or @branches_at(circle, top + 1))
    }
  }
}

fn Walk.back_up(edit self) {
  proved require not @is_over()
    and @tip() < @links.size
    and @tried[@path.size] >= @links[@tip()].size
  claim every circle: List<Ends> { @is_ahead(circle) == (old self).is_ahead(circle) }

  prove every circle: List<Ends> { not (@wants(circle) and @branches_at(circle, @path.size)) }
  if @path.pop() is some(ends) { @on_path.swap_remove(ends.1) }
  _ = @tried.pop()
  prove every circle: List<Ends> {
    every depth in 0..@tried.size {
      @branches_at(circle, depth) == (old self).branches_at(circle, depth)
    }
  }
}

// No circle goes by an arrow to a node that's on the path already, or too far from the start.
proof fn is_dead_end(walk: Walk, ends: Ends, circle: [Ends]) {
  require walk.wants(circle), ends.1 != walk.start
  require walk.on_path.has(ends.1)
    or not is_near(walk.distances, ends.1, walk.max_length - walk.path.size)
  claim not walk.goes_by(circle, ends)
}

// Tries one more arrow. If that closes a circle, it's left in `circle`, and the result is true.
pub fn Walk.step(edit self) -> Bool {
  proved require not @is_over()
  claim if result { (old self).is_ahead(@circle) }
  claim every circle: List<Ends> {
    @is_ahead(circle) == ((old self).is_ahead(circle) and not (result and circle == @circle))
  }

  from = @tip()
  if @tried[@path.size] >= @links[from].size {
    @back_up()
    return false
  }

  to: Node = @links[from].key_at(@tried[@path.size])
  if to == @start {
    @pass_over(proof_only((from, to)))
    @circle.clear()
    @circle.extend(@path)
    @circle.push((from, to))
    return true
  }

  if @distances.get(to) is some(left) and @path.size + left < @max_length and not @on_path.has(to) {
    @descend((from, to))
  } else {
    prove every circle: List<Ends> {
      if @wants(circle) { not @goes_by(circle, (from, to)) }
    } by {
      is_dead_end(self, (from, to), circle)
    }

    @pass_over(proof_only((from, to)))
  }

  false
}
