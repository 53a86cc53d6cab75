// Draws one circle, enlarged, with its boxes running clockwise from the top.
import math { pi, tau }
import ./findings { Circle }
import ./study { Study }
import ./svg { BoxSize, Drawing, Point }

const margin = 26.0

type Ring { center: Point, radius: F64 }

fn Ring.at(self, angle: F64) -> Point {
  Point { x: @center.x + @radius * angle.sin(), y: @center.y - @radius * angle.cos() }
}

// How far you have to go from the box at `angle` to be `gap` outside it. `direction` is 1
// for clockwise, and -1 for the other way.
fn Ring.clearance(self, angle: F64, direction: F64, box_width: F64, gap: F64) -> F64 {
  middle = @at(angle)
  var turned = 0.0
  loop {
    point = @at(angle + direction * turned)
    is_beside = (point.x - middle.x).abs() > box_width / 2.0 + gap
    if is_beside or (point.y - middle.y).abs() > BoxSize.large.height / 2.0 + gap { return turned }
    turned += 1.0 / @radius
  }
}

// Leaves room between neighbors for an arrow and its tag, wherever they are on the ring.
fn radius_for(count: Int, widest: F64) -> F64 {
  if count <= 2 {
    return max(widest / 2.0 + 16.0, if count == 1 { 52.0 } else { 74.0 })
  }

  (widest + 84.0) / (2.0 * (pi / F64(count)).sin())
}

pub fn draw(study: Study, circle: Circle) -> Drawing {
  count = circle.arrows.size
  role = circle.role()
  names = circle.arrows.map(ends => study.name(ends.0))
  widths = names.map(name => svg.box_width(:large, name))
  widest = widths.max_by(width => width) else panic("a circle has a lock")
  radius = radius_for(count, widest)
  protector = circle.protector.map(lock => "under {svg.label(study.name(lock))}")

  overhang = if count > 2 { widest / 2.0 } else { 30.0 }
  width = max(2.0 * (radius + overhang + margin), 290.0)
  top = BoxSize.large.height / 2.0 + margin + (if protector is none { -10.0 } else { 16.0 })
  ring = Ring { center: Point { x: width / 2.0, y: top + radius }, radius }
  var drawing = Drawing { width, height: top + 2.0 * radius + BoxSize.large.height }

  // A protector is drawn as a fence around the whole circle.
  if protector is some(words) {
    drawing.add(svg.rect("fence", 8.0, 0.0, width - 16.0, drawing.height, 14.0))
    drawing.add(svg.text("code strong center ink protected", width / 2.0, 18.0, words))
  }

  corner = Point { x: ring.center.x - radius, y: top }
  drawing.add(svg.rect("wash {role.name}", corner.x, top, 2.0 * radius, 2.0 * radius, radius))

  step = tau / F64(count)
  for at, ends in circle.arrows {
    angle = F64(at) * step
    start = angle + ring.clearance(angle, 1.0, widths[at], 2.0)
    end = angle + step - ring.clearance(angle + step, -1.0, widths[(at + 1) % count], svg.arrowhead)
    middle = ring.at((start + end) / 2.0)

    // Two halves, so that neither arc is more than half a turn.
    arc = "A{svg.short(radius)} {svg.short(radius)} 0 0 1"
    path = "M{ring.at(start).coordinates()}{arc} {middle.coordinates()}{arc} {ring.at(end).coordinates()}"
    drawing.add(svg.arrow(role, path))
    drawing.add(svg.tag(role, middle, study.arrow(ends).taking_line().number))
    drawing.add(svg.box(:large, role, ring.at(angle), names[at]))
  }

  drawing
}
