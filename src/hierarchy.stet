// Draws the boxes by rank, with the outermost at the top.
//
// Boxes sit in the even rows. An arrow has a slot of its own in each row that it passes, so it
// never runs behind a box or a tag, and its tag sits in the odd row next to the box it points at.
import markup
import ./arrows { Ends }
import ./findings { Role }
import ./layout { Link, Slot }
import ./locks { Group }
import ./selection { max_arrows }
import ./study { Study }
import ./svg { Drawing, BoxSize, Point }
import ./wording { printable }

const rank_gutter = 104.0
const loop_reach = 30.0

fn tag_width(study: Study, ends: Ends) -> F64 {
  svg.tag_width(study.arrow(ends).taking_line().number)
}

// The slots that an arrow joins, from top to bottom, whichever way it points.
data Route { ends: Ends, slots: List<Size>, tag: Size }

// The first slots are the boxes', in the order of `groups`. `loops` has those with an arrow to
// themselves.
type Plan {
  groups: Set<Group>,
  loops: Set<Group>,
  slots: List<Slot> = [],
  links: List<Link> = [],
  routes: List<Route> = [],
}

fn Plan.slot_of(self, group: Group) -> Size {
  @groups.position(group) else panic("it has an arrow")
}

fn Plan.add_route(edit self, study: Study, ends: Ends) {
  is_down = study.ranking.points_down(ends)
  top = @slot_of(if is_down { ends.0 } else { ends.1 })
  bottom = @slot_of(if is_down { ends.1 } else { ends.0 })
  first_row = @slots[top].row + 1
  last_row = @slots[bottom].row - 1
  tag = @slots.size + (if is_down { last_row - first_row } else { 0 })

  var passed: List<Size> = [top]
  for row in first_row..=last_row {
    width = if @slots.size == tag { tag_width(study, ends) + 12.0 } else { 16.0 }
    passed.push(@slots.size)
    @slots.push(Slot { row, width })
  }

  passed.push(bottom)

  // A circle's boxes are kept close together, and a long arrow is kept straight.
  pull = if study.findings.role(ends) is :orderly { 1.0 } else { 2.0 }
  for at in 1..passed.size {
    stiffness = if at == 1 or at == passed.size - 1 { pull } else { 12.0 * pull }
    @links.push(Link { upper: passed[at - 1], lower: passed[at], stiffness })
  }

  @routes.push(Route { ends, slots: passed, tag })
}

fn Plan.new(study: Study, groups: [Group], arrows: [Ends]) -> Plan {
  loops = arrows.filter(((from, to)) => from == to).map(ends => ends.0)
  var plan = Plan { groups: Set.of(groups), loops: Set.of(loops) }
  for group in groups {
    var width = svg.box_width(:small, study.name(group)) + 24.0
    if plan.loops.has(group) {
      width += 2.0 * (loop_reach + tag_width(study, (group, group)))
    }

    plan.slots.push(Slot { row: 2 * study.ranking.ranks[group], width })
  }

  for ends in arrows {
    if ends.0 != ends.1 { plan.add_route(study, ends) }
  }

  plan
}

// The middle of each row. Rows are further apart where arrows have far to go sideways.
fn Plan.row_levels(self, centers: [F64]) -> List<F64> {
  var gaps = List.filled(@slots.map(slot => slot.row + 1).max() else 0, 44.0)
  for link in @links {
    edit gap = gaps[@slots[link.upper].row]
    gap = max(gap, 30.0 + 2.2 * (centers[link.upper] - centers[link.lower]).abs().sqrt())
  }

  var levels = List<F64>(), y = 24.0
  for gap in gaps {
    levels.push(y)
    y += gap
  }

  levels
}

// Where each route meets its top box, or its bottom one. The arrows on one edge of a box are
// spread along it, in the order that they head off in.
fn Plan.ports(self, study: Study, points: [Point], is_top: Bool) -> List<F64> {
  var by_box = Map<Size, List<(F64, Int)>>(), ports = List.filled(@routes.size, 0.0)
  for at, route in @routes {
    slots = if is_top { copy route.slots } else { route.slots.reversed() }
    by_box.get_or_insert(slots[0], []).push((points[slots[1]].x, at))
  }

  for slot, headings in by_box {
    room = svg.box_width(:small, study.name(@groups.key_at(slot))) - 8.0
    spacing = min(room / F64(headings.size), 28.0)
    for order, (_, at) in headings.sorted_by(((x, _)) => x) {
      ports[at] = points[slot].x + (F64(order) - F64(headings.size - 1) / 2.0) * spacing
    }
  }

  ports
}

// How far a smooth path leans as it passes a point, in pixels across for each pixel down. It's
// vertical at its ends and wherever it turns back, and never leans enough to overshoot.
fn lean_at(points: [Point], at: Int) -> F64 {
  if at == 0 or at == points.size - 1 { return 0.0 }
  before = (points[at].x - points[at - 1].x) / (points[at].y - points[at - 1].y)
  after = (points[at + 1].x - points[at].x) / (points[at + 1].y - points[at].y)
  if before * after <= 0.0 { 0.0 } else { 2.0 * before * after / (before + after) }
}

fn curve_through(points: [Point]) -> Text {
  var path = "M{points[0].coordinates()}"
  for at in 1..points.size {
    (from, to) = (points[at - 1], points[at])
    reach = (to.y - from.y) / 2.0
    leaving = Point { x: from.x + reach * lean_at(points, at - 1), y: from.y + reach }
    arriving = Point { x: to.x - reach * lean_at(points, at), y: to.y - reach }
    path.add("C{leaving.coordinates()} {arriving.coordinates()} {to.coordinates()}")
  }

  path
}

fn route_path(
  route: Route,
  points: [Point],
  top_port: F64,
  bottom_port: F64,
  is_down: Bool,
) -> Text {
  half = BoxSize.small.height / 2.0
  last = route.slots.size - 1
  top_y = points[route.slots[0]].y + half + (if is_down { 0.0 } else { svg.arrowhead })
  bottom_y = points[route.slots[last]].y - half - (if is_down { svg.arrowhead } else { 0.0 })

  var stops: List<Point> = [Point { x: top_port, y: top_y }]
  for at in 1..last {
    point = points[route.slots[at]]
    if at % 2 == 0 {
      // It goes straight through a row of boxes.
      stops.extend([Point { ..point, y: point.y - half }, Point { ..point, y: point.y + half }])
    } else {
      stops.push(point)
    }
  }

  stops.push(Point { x: bottom_port, y: bottom_y })
  if not is_down { stops.reverse() }
  curve_through(stops)
}

// An arrow with its tag. Its hint quotes the two lines of its first occurrence.
fn cited_arrow(study: Study, ends: Ends, path: Str, tag: Point) -> Html {
  arrow = study.arrow(ends)
  role = study.findings.role(ends)
  hint = [
    "{wording.arrow_name(study, ends)}, {wording.times_seen(arrow)}",
    wording.numbered(arrow.holding_line(ends.0)),
    wording.numbered(arrow.taking_line()),
  ]

  shapes = [svg.arrow(role, path), svg.tag(role, tag, arrow.taking_line().number)]
  svg.with_hint(hint.map(line => printable(line)).join("\n"), shapes)
}

// An arrow from a box's right side back to itself.
fn loop_arrow(study: Study, group: Group, center: Point) -> Html {
  side = center.x + svg.box_width(:small, study.name(group)) / 2.0
  start = Point { x: side, y: center.y - 10.0 }
  end = Point { x: side + svg.arrowhead, y: center.y + 10.0 }
  path = "M{start.coordinates()}h20a10 10 0 0 1 0 20L{end.coordinates()}"
  x = side + loop_reach + tag_width(study, (group, group)) / 2.0
  cited_arrow(study, (group, group), path, Point { ..center, x })
}

fn add_ranks(edit drawing: Drawing, levels: [F64]) {
  for row in 0..levels.size by 2 {
    drawing.add(svg.rect("band", 0.0, levels[row] - 22.0, drawing.width, 44.0, 6.0))
    end = if row == 0 { "outermost" } else if row == levels.size - 1 { "innermost" } else { "" }
    drawing.add(svg.text("quiet", 10.0, levels[row], "{row / 2 + 1}  {end}"))
  }
}

// Each box takes the color of the worst circle that it's on, and a class that of the worst one
// that's through it or inside it.
pub fn group_roles(study: Study) -> List<Role> {
  var roles = List.filled(study.trace.locks.node_count(), Role.orderly)
  for (from, _), role in study.findings.roles {
    edit worst = roles[study.group(from)]
    if Int(role) > Int(worst) { worst = role }
  }

  roles
}

// Draws these boxes and the arrows among them. The drawing is at least `min_width` wide.
pub fn draw(study: Study, groups: [Group], arrows: [Ends], min_width: F64) -> Drawing {
  proved require arrows.size <= max_arrows

  plan = Plan.new(study, groups, arrows)
  packed = layout.arrange(plan.slots, plan.links)
  right_edges = List.filled_by(packed.size, slot => packed[slot] + plan.slots[slot].width / 2.0)
  needed = right_edges.max_by(edge => edge) else return Drawing {}

  // Spare room goes between the boxes, up to a point.
  stretch = ((min_width - rank_gutter) / needed).clamp(1.0, 1.5)
  used = needed * stretch
  width = max(min_width, rank_gutter + used)
  centers = packed.map(x => x * stretch + max(rank_gutter, (width - used) / 2.0))
  levels = plan.row_levels(centers)
  points = List.filled_by(centers.size, slot => Point {
    x: centers[slot],
    y: levels[plan.slots[slot].row],
  })

  var drawing = Drawing { width, height: levels[levels.size - 1] + 24.0 }
  add_ranks(edit drawing, levels)

  top_ports = plan.ports(study, points, is_top: true)
  bottom_ports = plan.ports(study, points, is_top: false)
  var shapes = List<(Int, Html)>()
  for at, route in plan.routes {
    is_down = study.ranking.points_down(route.ends)
    path = route_path(route, points, top_ports[at], bottom_ports[at], is_down)
    shapes.push(
      (
        Int(study.findings.role(route.ends)),
        cited_arrow(study, route.ends, path, points[route.tag]),
      )
    )
  }

  // The worst arrows are drawn on top.
  shapes.sort_by(((severity, _)) => severity)
  for (_, shape) in take shapes { drawing.add(shape) }
  for group in plan.loops {
    drawing.add(loop_arrow(study, group, points[plan.slot_of(group)]))
  }

  roles = group_roles(study)
  for slot, group in groups {
    drawing.add(svg.box(:small, roles[group], points[slot], study.name(group)))
  }

  drawing
}
