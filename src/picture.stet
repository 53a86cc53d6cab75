// Puts the whole picture together, from top to bottom.
import ./cards
import ./findings { Role }
import ./hierarchy
import ./locks { Group }
import ./selection { Room, Selection }
import ./study { Study }
import ./svg { BoxSize, Drawing, Point }
import ./wording

const margin = 28.0
const padding = 20.0
const usual_width = 1120.0
const key = "An arrow leads from a held lock to one that was then taken. Its number is the log line where that first happened."

fn add_header(edit page: Drawing, study: Study) {
  ink = if study.findings.dangerous_count > 0 { "ink dangerous" } else { "" }
  page.add(svg.text("title {ink}", 0.0, 20.0, wording.headline(study)))
  page.height = 40.0
  for line in wording.summary(study) { page.add_prose("quiet", 0.0, page.width, line) }
}

fn add_caveats(edit page: Drawing, caveats: [Text]) {
  if caveats.is_empty() { return }
  var notes = Drawing {}
  for caveat in caveats {
    notes.add_prose("", padding, page.width - 2.0 * padding, caveat)
  }

  page.add(svg.rect("caveats", 0.0, page.height + 16.0, page.width, notes.height + 20.0, 10.0))
  page.place(notes, 0.0, page.height + 26.0)
  page.height += notes.height + 36.0
}

table legend_entry(role: Role) -> Str {
  :orderly   => "on no circle"
  :long      => "only on a longer circle"
  :protected => "on a protected circle"
  :dangerous => "on a dangerous circle"
}

fn add_legend(edit body: Drawing, study: Study) {
  var x = 0.0
  y = body.height + 18.0
  for role in Role.all {
    if role is :long and study.findings.longer is not :yes { continue }
    body.add(svg.arrow(role, "M{Point { x, y }.coordinates()}h30"))
    body.add(svg.text("", x + 48.0, y, legend_entry(role)))
    x += 84.0 + 7.0 * F64(legend_entry(role).size)
  }

  body.height += 42.0
}

// Groups that have no arrow have no rank either, so they're only listed. One whose arrows are all
// hidden may still be on a circle, and keeps that color.
fn add_lone_groups(edit body: Drawing, study: Study, groups: [Group]) {
  if groups.is_empty() { return }
  body.height += 14.0
  body.add_prose("quiet", 0.0, body.width, "These locks have no arrows:")

  roles = study.group_roles()
  pitch = BoxSize.small.height + 8.0
  var x = 0.0
  for group in groups {
    width = svg.box_width(:small, study.name(group))
    if x + width > body.width {
      x = 0.0
      body.height += pitch
    }

    center = Point { x: x + width / 2.0, y: body.height + pitch / 2.0 }
    body.add(svg.box(:small, roles[group], center, study.name(group)))
    x += width + 8.0
  }

  body.height += pitch
}

// The panel with the hierarchy in it. It's at least `min_width` wide.
fn draw_order(study: Study, min_width: F64, room: Room) -> Drawing {
  (nested, lone) = study.nested_and_lone()
  selection = Selection.new(study, room)
  var body = Drawing { width: min_width - 2.0 * padding, height: 48.0 }
  body.add(svg.text("heading", 0.0, 30.0, "Order of acquisition"))
  body.add_prose("quiet", 0.0, body.width, key)
  add_legend(edit body, study)

  ranks = hierarchy.draw(study, nested, selection.drawn, body.width)
  body.place(ranks, 0.0, body.height)
  body.height += ranks.height
  if selection.omissions() is some(sentence) {
    body.height += 10.0
    body.add_prose("quiet", 0.0, body.width, sentence)
  }

  add_lone_groups(edit body, study, lone)

  var panel = Drawing {
    width: max(body.width, ranks.width) + 2.0 * padding,
    height: body.height + padding,
  }

  panel.add(svg.rect("panel", 0.0, 0.0, panel.width, panel.height, 10.0))
  panel.place(body, padding, 0.0)
  panel
}

// Only tests pass `room`, so that they can crowd the hierarchy with a small log.
pub fn draw(study: Study, room: Room = Room {}) -> Text {
  circles = cards.draw(study, usual_width)
  var page = Drawing { width: max(usual_width, circles.width) }
  add_header(edit page, study)
  add_caveats(edit page, wording.caveats(study))

  order = draw_order(study, page.width, room)
  page.place(order, 0.0, page.height + 16.0)
  page.height += 16.0 + order.height
  page.place(circles, 0.0, page.height)
  page.height += circles.height

  var sheet = Drawing { width: order.width + 2.0 * margin, height: page.height + 2.0 * margin }
  sheet.place(page, margin, margin)
  sheet.document("Lock order: {wording.headline(study)}")
}

// Whether a file with this first line and this last one is a picture.
pub fn is_picture(first: [u8], last: [u8]) -> Bool {
  first.starts_with("<svg ") and last == "</svg>"
}
