// Draws the boxes by rank, with the outermost at the top, and the arrows among them.
import markup
import ./arrows { Ends }
import ./curve
import ./layout
import ./locks { Group }
import ./plan { Plan, Route, loop_reach, tag_width }
import ./selection { max_arrows }
import ./study { Study }
import ./svg { BoxSize, Drawing, Point }
import ./wording { printable }

const rank_gutter = 104.0

fn route_path(
  route: Route,
  points: [Point],
  top_port: F64,
  bottom_port: F64,
  is_down: Bool,
) -> Text {
  half = BoxSize.small.height / 2.0
  last = route.slots.size - 1
  top_y = points[route.slots[0]].y + half + (if is_down { 0.0 } else { svg.arrowhead })
  bottom_y = points[route.slots[last]].y - half - (if is_down { svg.arrowhead } else { 0.0 })

  var stops: List<Point> = [Point { x: top_port, y: top_y }]
  for at in 1..last {
    point = points[route.slots[at]]
    if at % 2 == 0 {
      // It goes straight through a row of boxes.
      stops.extend([Point { ..point, y: point.y - half }, Point { ..point, y: point.y + half }])
    } else {
      stops.push(point)
    }
  }

  stops.push(Point { x: bottom_port, y: bottom_y })
  if not is_down { stops.reverse() }
  curve.through(stops)
}

// An arrow with its tag. Its hint quotes the two lines of its first occurrence.
fn cited_arrow(study: Study, ends: Ends, path: Str, tag: Point) -> Html {
  arrow = study.arrow(ends)
  role = study.findings.role(ends)
  hint = [
    "{wording.arrow_name(study, ends)}, {wording.times_seen(arrow)}",
    wording.numbered(arrow.holding_line(ends.0)),
    wording.numbered(arrow.taking_line()),
  ]

  shapes = [svg.arrow(role, path), svg.tag(role, tag, arrow.taking_line().number)]
  svg.with_hint(hint.map(line => printable(line)).join("\n"), shapes)
}

// An arrow from a box's right side back to itself.
fn loop_arrow(study: Study, group: Group, center: Point) -> Html {
  side = center.x + svg.box_width(:small, study.name(group)) / 2.0
  start = Point { x: side, y: center.y - 10.0 }
  end = Point { x: side + svg.arrowhead, y: center.y + 10.0 }
  path = "M{start.coordinates()}h20a10 10 0 0 1 0 20L{end.coordinates()}"
  x = side + loop_reach + tag_width(study, (group, group)) / 2.0
  cited_arrow(study, (group, group), path, Point { ..center, x })
}

fn add_ranks(edit drawing: Drawing, levels: [F64]) {
  for row in 0..levels.size by 2 {
    drawing.add(svg.rect("band", 0.0, levels[row] - 22.0, drawing.width, 44.0, 6.0))
    end = if row == 0 { "outermost" } else if row == levels.size - 1 { "innermost" } else { "" }
    drawing.add(svg.text("quiet", 10.0, levels[row], "{row / 2 + 1}  {end}"))
  }
}

// Draws these boxes and the arrows among them. The drawing is at least `min_width` wide.
pub fn draw(study: Study, groups: [Group], arrows: [Ends], min_width: F64) -> Drawing {
  proved require arrows.size <= max_arrows

  plan = Plan.new(study, groups, arrows)
  packed = layout.arrange(plan.slots, plan.links)
  right_edges = List.filled_by(packed.size, slot => packed[slot] + plan.slots[slot].width / 2.0)
  needed = right_edges.max_by(edge => edge) else return Drawing {}

  // Spare room goes between the boxes, up to a point.
  stretch = ((min_width - rank_gutter) / needed).clamp(1.0, 1.5)
  used = needed * stretch
  width = max(min_width, rank_gutter + used)
  centers = packed.map(x => x * stretch + max(rank_gutter, (width - used) / 2.0))
  levels = plan.row_levels(centers)
  points = List.filled_by(centers.size, slot => Point {
    x: centers[slot],
    y: levels[plan.slots[slot].row],
  })

  var drawing = Drawing { width, height: levels[levels.size - 1] + 24.0 }
  add_ranks(edit drawing, levels)

  top_ports = plan.ports(study, points, is_top: true)
  bottom_ports = plan.ports(study, points, is_top: false)
  var shapes = List<(Int, Html)>()
  for at, route in plan.routes {
    is_down = study.ranking.points_down(route.ends)
    path = route_path(route, points, top_ports[at], bottom_ports[at], is_down)
    shapes.push(
      (
        Int(study.findings.role(route.ends)),
        cited_arrow(study, route.ends, path, points[route.tag]),
      )
    )
  }

  // The worst arrows are drawn on top.
  shapes.sort_by(((severity, _)) => severity)
  for (_, shape) in take shapes { drawing.add(shape) }
  for group in plan.loops {
    drawing.add(loop_arrow(study, group, points[plan.slot_of(group)]))
  }

  roles = study.group_roles()
  for slot, group in groups {
    drawing.add(svg.box(:small, roles[group], points[slot], study.name(group)))
  }

  drawing
}
