// A card shows one circle beside the log lines that produced it.
import ./arrows { Ends }
import ./findings { Circle, Role }
import ./quoting { Exhibit, Quote }
import ./ring
import ./study { Study }
import ./svg { Drawing, Point, line_height }
import ./wording

const padding = 20.0
const min_evidence_width = 640.0

// The line that an arrow cites has the same tag as the arrow.
fn add_quote(edit evidence: Drawing, role: Role, quote: Quote, gutter: F64) {
  rows = svg.code_rows(quote.line.text, evidence.width - gutter - 20.0)
  y = evidence.height + line_height / 2.0
  if quote.part is :taking {
    height = F64(rows.size) * line_height
    evidence.add(svg.rect("wash {role.name}", 0.0, evidence.height, evidence.width, height, 4.0))
    x = gutter - svg.tag_width(quote.line.number) / 2.0
    evidence.add(svg.tag(role, Point { x, y }, quote.line.number))
  } else {
    evidence.add(svg.text("code quiet end", gutter - 6.0, y, "{quote.line.number}"))
  }

  class = if quote.part is :outer { "code quiet" } else { "code" }
  for row in rows {
    evidence.add(svg.text(class, gutter + 12.0, evidence.height + line_height / 2.0, row))
    evidence.height += line_height
  }
}

fn add_exhibit(edit evidence: Drawing, study: Study, role: Role, ends: Ends, exhibit: Exhibit) {
  evidence.height += 10.0
  evidence.add_prose("strong", 0.0, evidence.width, wording.caption(study, ends, exhibit))
  gutter = svg.tag_width(study.trace.line_count) + 16.0
  for quote in exhibit.quotes { add_quote(edit evidence, role, quote, gutter) }
}

fn draw_evidence(study: Study, circle: Circle, width: F64) -> Drawing {
  var evidence = Drawing { width }
  for reason in wording.reasons(study, circle) { evidence.add_prose("", 0.0, width, reason) }
  for ends in circle.arrows {
    for exhibit in quoting.exhibits(study, circle, ends) {
      add_exhibit(edit evidence, study, circle.role(), ends, exhibit)
    }
  }

  evidence
}

// All the cards, one below another. They're at least `min_width` wide.
pub fn draw(study: Study, min_width: F64) -> Drawing {
  rings = study.findings.worst.map(circle => ring.draw(study, circle))
  ring_width = rings.map(each => each.width).max_by(width => width) else return Drawing {}
  evidence_x = ring_width + 2.0 * padding
  var cards = Drawing { width: max(min_width, evidence_x + min_evidence_width + padding) }

  for at, circle in study.findings.worst {
    role = circle.role()
    evidence = draw_evidence(study, circle, cards.width - evidence_x - padding)
    top = cards.height + 16.0
    body = max(evidence.height, rings[at].height)
    height = 54.0 + body + padding
    cards.add(svg.rect("panel", 0.0, top, cards.width, height, 10.0))
    cards.add(svg.rect("ink {role.name}", 0.0, top + 14.0, 5.0, 28.0, 0.0))
    heading = "Circle {at + 1}: {role.name}"
    cards.add(svg.text("heading ink {role.name}", padding, top + 30.0, heading))

    ring_x = padding + (ring_width - rings[at].width) / 2.0
    cards.place(rings[at], ring_x, top + 54.0 + (body - rings[at].height) / 2.0)
    cards.place(evidence, evidence_x, top + 54.0)
    cards.height = top + height
  }

  cards
}
