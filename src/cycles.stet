// Finds the short circles in a graph of nodes.
import graph { Graph }
import ./arrows { Ends }
import ./locks { Node }
import ./walk { Links, Walk, is_closed_path, is_link, is_near }
import ./way_back { are_distances, distances_to }

pub type Length = Int where it >= 1, "must be at least 1"

fn graph_of(node_count: Size, edges: [Ends]) -> Graph {
  pairs = edges.map(((from, to)) => (Int(from), Int(to)))
  Graph.from_edges(node_count, pairs) else panic("an arrow's nodes are numbered by its trace")
}

fn links_of(node_count: Size, edges: [Ends]) -> Links {
  claim result.size == node_count and every ends: Ends { is_link(result, ends) == edges.has(ends) }

  var links: Links = List.filled(node_count, Set())
  for at, (from, to) in edges {
    invariant links.size == node_count
      and every ends: Ends { is_link(links, ends) == edges[..at].has(ends) }

    links[from].add(to)
  }

  links
}

// Whether these arrows are among the edges, and make a circle that passes no node twice.
pub spec fn is_circle(edges: [Ends], circle: [Ends]) -> Bool {
  is_closed_path(circle) and every ends in circle { edges.has(ends) }
}

// A circle is the same one wherever it begins.
pub spec fn is_same_circle(one: [Ends], other: [Ends]) -> Bool {
  (every ends in one { other.has(ends) }) and (every ends in other { one.has(ends) })
}

pub spec fn has_circle(circles: [List<Ends>], circle: [Ends]) -> Bool {
  any each in circles { is_same_circle(each, circle) }
}

spec fn meets_done(circle: [Ends], is_done: [Bool]) -> Bool {
  any ends in circle { is_done.get(ends.0) == true }
}

proof fn turning_keeps_circle(circle: [Ends], at: Int, turned: [Ends]) {
  require is_closed_path(circle), 0 <= at <= circle.size, turned == circle[at..] + circle[..at]
  claim is_closed_path(turned) and is_same_circle(turned, circle)
}

proof fn start_fixes_order(one: [Ends], other: [Ends], count: Int) {
  require is_closed_path(one), is_closed_path(other), is_same_circle(one, other)
  require one[0].0 == other[0].0, 0 <= count <= one.size
  claim count <= other.size and every at in 0..count { one[at] == other[at] }

  if count > 0 { start_fixes_order(one, other, count - 1) }
}

// No node on a short circle seems too far from its start.
proof fn circle_is_near(
  distances: Map<Node, Int>,
  backward: Links,
  is_done: [Bool],
  limit: Int,
  circle: [Ends],
  at: Int,
) {
  require is_closed_path(circle), circle.size <= limit + 1, not meets_done(circle, is_done)
  require every ends in circle { is_link(backward, (ends.1, ends.0)) }
  require are_distances(distances, circle[0].0, backward, is_done, limit), 0 <= at < circle.size
  claim is_near(distances, circle[at].1, circle.size - at)
  decreases circle.size - at

  if at < circle.size - 1 {
    circle_is_near(distances, backward, is_done, limit, circle, at + 1)
    prove is_link(backward, (circle[at + 1].1, circle[at].1)) and is_done.get(circle[at].1) != true
  }
}

// Goes through the circles that have at most `max_length` nodes. A node is done once its walk has
// begun, and later walks keep away from it.
pub type Search {
  pub readonly edges: ProofOnly<List<Ends>>,
  pub readonly found: ProofOnly<List<List<Ends>>> = proof_only([]),
  pub readonly walk: Walk,
  backward: Links,
  is_done: List<Bool>,
  starts: List<Node>,  // The last is next.
}
  // No circle is invented, or found twice.
  claim every circle in @found { @is_short(circle) and meets_done(circle, @is_done) }
  claim are_distinct(@found)

  // Nor will one be.
  claim every circle: List<Ends> {
    if @walk.is_ahead(circle) {
      @is_short(circle) and meets_done(circle, @is_done) and not has_circle(@found, circle)
    }
  }

  // None that passes a done node has been missed.
  claim every circle: List<Ends> {
    if @is_short(circle) and meets_done(circle, @is_done) {
      has_circle(@found, circle) or is_coming(@walk, circle)
    }
  }

  claim @walk.max_length >= 1
  claim every ends: Ends { is_link(@walk.links, ends) == @edges.has(ends) }
  claim every ends in @edges { is_link(@backward, (ends.1, ends.0)) }
  claim every node in 0..@walk.links.size { @is_done.get(node) == true or @starts.has(node) }

pub spec fn are_distinct(circles: [List<Ends>]) -> Bool {
  every at in 0..circles.size {
    every before in 0..at { not is_same_circle(circles[before], circles[at]) }
  }
}

pub spec fn Search.is_short(self, circle: [Ends]) -> Bool {
  is_circle(@edges, circle) and circle.size <= @walk.max_length
}

spec fn is_coming(current: Walk, circle: [Ends]) -> Bool {
  any turned: List<Ends> { current.is_ahead(turned) and is_same_circle(turned, circle) }
}

pub fn Search.new(node_count: Size, edges: [Ends], max_length: Length) -> Search {
  claim result.edges == edges and result.walk.max_length == max_length and result.found.is_empty()

  forward = links_of(node_count, edges)
  backward = links_of(node_count, edges.map(((from, to)) => (to, from)))

  // Each node is dropped once its circles are found, so it pays to begin with the busiest.
  var starts = List.filled_by(node_count, node => Node(node_count - 1 - node))
  prove every node in 0..node_count { starts[node_count - 1 - node] == node and starts.has(node) }
  starts.sort_by_int(node => forward[node].size + backward[node].size)

  Search {
    edges: proof_only(edges),
    walk: Walk.new(forward, max_length),
    backward,
    is_done: List.filled(node_count, false),
    starts,
  }
}

fn Search.begin(edit self) {
  proved require @walk.is_over()
  claim @edges == old @edges and @walk.max_length == old @walk.max_length and @found == old @found

  start = @starts.pop() else return
  if @is_done[start] { panic("each node is a start just once") }
  @walk.restart(start, distances_to(start, @backward, @is_done, @walk.max_length - 1))

  prove every circle: List<Ends> {
    @walk.wants(circle)
      == ((old self).is_short(circle) and circle[0].0 == start and not meets_done(circle, @is_done))
  } by {
    wants_new_circles(old self, @walk, circle)
  }

  prove every circle: List<Ends> {
    every at, ends in circle {
      if (old self).is_short(circle) and ends.0 == start and not meets_done(circle, @is_done) {
        is_coming(@walk, circle)
      }
    }
  } by {
    // The walk finds the circle turned so that it begins at `start`.
    turned = circle[at..] + circle[..at]
    turning_keeps_circle(circle, at, turned)
  }

  @is_done[start] = true
  prove every circle: List<Ends> {
    meets_done(circle, @is_done)
      == (meets_done(circle, old @is_done) or any ends in circle { ends.0 == start })
  }
}

proof fn wants_new_circles(search: Search, current: Walk, circle: [Ends]) {
  require identical(current.links, search.walk.links),
    current.max_length == search.walk.max_length,
    current.max_length >= 1
  require are_distances(
    current.distances,
    current.start,
    search.backward,
    search.is_done,
    current.max_length - 1,
  )
  require every node, _ in current.distances { search.is_done.get(node) != true }
  claim current.wants(circle)
    == (search.is_short(circle)
      and circle[0].0 == current.start
      and not meets_done(circle, search.is_done))

  if current.wants(circle) {
    prove if circle.size > 1 {
      circle[circle.size - 1].0 != current.start and circle[circle.size - 2].1 != current.start
    }
  } else if search.is_short(circle)
      and circle[0].0 == current.start
      and not meets_done(circle, search.is_done) {
    prove every at in 0..circle.size {
      is_near(current.distances, circle[at].1, current.max_length - at)
    } by {
      circle_is_near(
        current.distances,
        search.backward,
        search.is_done,
        current.max_length - 1,
        circle,
        at,
      )
    }
  }
}

fn Search.step(edit self) -> Bool {
  proved require not @walk.is_over()
  claim @edges == old @edges and @walk.max_length == old @walk.max_length
  claim @found == if result { old @found + [@walk.circle] } else { old @found }

  if not @walk.step() { return false }
  prove every other: List<Ends> {
    if (old @walk).is_ahead(other) and is_same_circle(@walk.circle, other) { other == @walk.circle }
  } by {
    start_fixes_order(other, @walk.circle, other.size)
  }

  @found = proof_only(@found + [@walk.circle])
  true
}

// Finds another circle and leaves it in `walk.circle`, or returns false if there are no more.
pub fn Search.advance(edit self) -> Bool {
  claim @edges == old @edges and @walk.max_length == old @walk.max_length
  claim @found == if result { old @found + [@walk.circle] } else { old @found }

  // It doesn't stop until it has found every short circle.
  claim result or every circle: List<Ends> {
    if @is_short(circle) { has_circle(@found, circle) }
  }

  while not (@walk.is_over() and @starts.is_empty()) {
    if @walk.is_over() { @begin() } else if @step() { return true }
  }

  false
}

// The arrows that are on a circle of any length, and the most nodes that one circle could have.
pub fn knots(node_count: Size, edges: [Ends]) -> (List<Ends>, Int) {
  claim every circle: List<Ends> { is_circle(result.0, circle) == is_circle(edges, circle) }

  // An arrow is on a circle exactly if both of its nodes are in one strongly connected component.
  components = graph_of(node_count, edges).strongly_connected_components()
  labels = components.labels

  // The library's answer isn't proved. This is enough to show that no circle leaves a component.
  if edges.any(((from, to)) => labels[from] < labels[to]) {
    panic("no arrow leads to a later component")
  }

  knotted = edges.filter(((from, to)) => labels[from] == labels[to])
  prove every circle: List<Ends> {
    every at, ends in circle {
      if is_circle(edges, circle) { knotted.has(ends) }
    }
  } by {
    // The labels never climb on the way round, and end where they began, so they're all equal.
    labels_fall(edges, labels, circle, 0, at)
    labels_fall(edges, labels, circle, at, circle.size - 1)
  }

  (knotted, components.to_lists().map(members => members.size).max() else 0)
}

spec fn never_climb(edges: [Ends], labels: [u32]) -> Bool {
  every ends in edges {
    max(ends.0, ends.1) < labels.size and labels[ends.0] >= labels[ends.1]
  }
}

proof fn labels_fall(edges: [Ends], labels: [u32], circle: [Ends], first: Int, last: Int) {
  require never_climb(edges, labels), is_circle(edges, circle), 0 <= first <= last < circle.size
  claim labels[circle[first].0] >= labels[circle[last].0]
    and labels[circle[first].1] >= labels[circle[last].1]

  if first < last { labels_fall(edges, labels, circle, first, last - 1) }
}
