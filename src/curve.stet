// Bends a smooth path through points that run down the picture, or up it.
import ./svg { Point }

// How far a smooth path leans as it passes a point, in pixels across for each pixel down. It's
// vertical at its ends and wherever it turns back, and never leans enough to overshoot.
fn lean_at(points: [Point], at: Int) -> F64 {
  if at == 0 or at == points.size - 1 { return 0.0 }
  before = (points[at].x - points[at - 1].x) / (points[at].y - points[at - 1].y)
  after = (points[at + 1].x - points[at].x) / (points[at + 1].y - points[at].y)
  if before * after <= 0.0 { 0.0 } else { 2.0 * before * after / (before + after) }
}

// The path, as an SVG's `d` attribute.
pub fn through(points: [Point]) -> Text {
  var path = "M{points[0].coordinates()}"
  for at in 1..points.size {
    (from, to) = (points[at - 1], points[at])
    reach = (to.y - from.y) / 2.0
    leaving = Point { x: from.x + reach * lean_at(points, at - 1), y: from.y + reach }
    arriving = Point { x: to.x - reach * lean_at(points, at), y: to.y - reach }
    path.add("C{leaving.coordinates()} {arriving.coordinates()} {to.coordinates()}")
  }

  path
}
