// Puts the whole picture together, from top to bottom.
import ./cards
import ./study { Study }
import ./svg { Drawing }

const margin = 28.0
const padding = 20.0
const usual_width = 1120.0

fn add_header(edit page: Drawing, study: Study) {
  ink = if study.findings.dangerous_count > 0 { "ink dangerous" } else { "" }
  page.add(svg.text("title {ink}", 0.0, 20.0, study.headline()))
  page.height = 40.0
  page.add_prose("quiet", 0.0, page.width, study.totals())
}

fn add_caveats(edit page: Drawing, caveats: [Text]) {
  if caveats.is_empty() { return }
  var notes = Drawing {}
  for caveat in caveats {
    notes.add_prose("", padding, page.width - 2.0 * padding, caveat)
  }

  page.add(svg.box("caveats", 0.0, page.height + 16.0, page.width, notes.height + 20.0, 10.0))
  page.place(notes, 0.0, page.height + 26.0)
  page.height += notes.height + 36.0
}

pub fn draw(study: Study) -> Text {
  circles = cards.draw(study, usual_width)
  var page = Drawing { width: max(usual_width, circles.width) }
  add_header(edit page, study)
  add_caveats(edit page, study.caveats())
  page.place(circles, 0.0, page.height)
  page.height += circles.height

  var sheet = Drawing { width: page.width + 2.0 * margin, height: page.height + 2.0 * margin }
  sheet.place(page, margin, margin)
  sheet.document("Lock order: {study.headline()}")
}
