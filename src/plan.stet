// Plans the slots of the hierarchy, which layout.stet then spreads along their rows.
//
// Boxes sit in the even rows. An arrow has a slot of its own in each row that it passes, so it
// never runs behind a box or a tag, and its tag sits in the odd row next to the box it points at.
import ./arrows { Ends }
import ./layout { Link, Slot }
import ./locks { Group }
import ./study { Study }
import ./svg { Point }

pub const loop_reach = 30.0  // How far an arrow from a box to itself reaches to the side.

pub fn tag_width(study: Study, ends: Ends) -> F64 {
  svg.tag_width(study.arrow(ends).taking_line().number)
}

// The slots that an arrow joins, from top to bottom, whichever way it points.
pub data Route { ends: Ends, slots: List<Size>, tag: Size }

// The first slots are the boxes', in the order of `groups`. `loops` has those with an arrow to
// themselves.
pub type Plan {
  pub readonly groups: Set<Group>,
  pub readonly loops: Set<Group>,
  pub readonly slots: List<Slot> = [],
  pub readonly links: List<Link> = [],
  pub readonly routes: List<Route> = [],
}

pub fn Plan.slot_of(self, group: Group) -> Size {
  @groups.position(group) else panic("it has an arrow")
}

fn Plan.add_route(edit self, study: Study, ends: Ends) {
  is_down = study.ranking.points_down(ends)
  top = @slot_of(if is_down { ends.0 } else { ends.1 })
  bottom = @slot_of(if is_down { ends.1 } else { ends.0 })
  first_row = @slots[top].row + 1
  last_row = @slots[bottom].row - 1
  tag = @slots.size + (if is_down { last_row - first_row } else { 0 })

  var passed: List<Size> = [top]
  for row in first_row..=last_row {
    width = if @slots.size == tag { tag_width(study, ends) + 12.0 } else { 16.0 }
    passed.push(@slots.size)
    @slots.push(Slot { row, width })
  }

  passed.push(bottom)

  // A circle's boxes are kept close together, and a long arrow is kept straight.
  pull = if study.findings.role(ends) is :orderly { 1.0 } else { 2.0 }
  for at in 1..passed.size {
    stiffness = if at == 1 or at == passed.size - 1 { pull } else { 12.0 * pull }
    @links.push(Link { upper: passed[at - 1], lower: passed[at], stiffness })
  }

  @routes.push(Route { ends, slots: passed, tag })
}

pub fn Plan.new(study: Study, groups: [Group], arrows: [Ends]) -> Plan {
  loops = arrows.filter(((from, to)) => from == to).map(ends => ends.0)
  var plan = Plan { groups: Set.of(groups), loops: Set.of(loops) }
  for group in groups {
    var width = svg.box_width(:small, study.name(group)) + 24.0
    if plan.loops.has(group) {
      width += 2.0 * (loop_reach + tag_width(study, (group, group)))
    }

    plan.slots.push(Slot { row: 2 * study.ranking.ranks[group], width })
  }

  for ends in arrows {
    if ends.0 != ends.1 { plan.add_route(study, ends) }
  }

  plan
}

// The middle of each row. Rows are further apart where arrows have far to go sideways.
pub fn Plan.row_levels(self, centers: [F64]) -> List<F64> {
  var gaps = List.filled(@slots.map(slot => slot.row + 1).max() else 0, 44.0)
  for link in @links {
    edit gap = gaps[@slots[link.upper].row]
    gap = max(gap, 30.0 + 2.2 * (centers[link.upper] - centers[link.lower]).abs().sqrt())
  }

  var levels = List<F64>(), y = 24.0
  for gap in gaps {
    levels.push(y)
    y += gap
  }

  levels
}

// Where each route meets its top box, or its bottom one. The arrows on one edge of a box are
// spread along it, in the order that they head off in.
pub fn Plan.ports(self, study: Study, points: [Point], is_top: Bool) -> List<F64> {
  var by_box = Map<Size, List<(F64, Int)>>(), ports = List.filled(@routes.size, 0.0)
  for at, route in @routes {
    slots = if is_top { copy route.slots } else { route.slots.reversed() }
    by_box.get_or_insert(slots[0], []).push((points[slots[1]].x, at))
  }

  for slot, headings in by_box {
    room = svg.box_width(:small, study.name(@groups.key_at(slot))) - 8.0
    spacing = min(room / F64(headings.size), 28.0)
    for order, (_, at) in headings.sorted_by(((x, _)) => x) {
      ports[at] = points[slot].x + (F64(order) - F64(headings.size - 1) / 2.0) * spacing
    }
  }

  ports
}
