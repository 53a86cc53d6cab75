// The findings as plain text. Unlike the picture, this shortens nothing, and lists every arrow that
// isn't hidden.
import ./quoting
import ./study { Study }
import ./wording { printable }

fn add_ranks(edit lines: List<Text>, study: Study) {
  (nested, lone) = study.nested_and_lone()
  lines.extend(["", "Locks, outermost first"])
  by_rank = nested.sorted_by(group => study.ranking.ranks[group])
  for row in by_rank.chunks_by(group => study.ranking.ranks[group]) {
    names = row.map(group => study.name(group))
    lines.push("  {study.ranking.ranks[row[0]] + 1}: {names.join(" ")}")
  }

  if not lone.is_empty() {
    lines.push("  no arrows: {lone.map(group => study.name(group)).join(" ")}")
  }
}

fn add_circles(edit lines: List<Text>, study: Study) {
  for at, circle in study.findings.worst {
    lines.extend(["", "Circle {at + 1}, {circle.role().name}: {wording.route(study, circle)}"])
    for reason in wording.reasons(study, circle) { lines.push("  {reason}") }
    for ends in circle.arrows {
      for exhibit in quoting.exhibits(study, circle, ends) {
        lines.push("  {wording.caption(study, ends, exhibit)}")
        for quote in exhibit.quotes { lines.push("    {wording.numbered(quote.line)}") }
      }
    }
  }
}

fn add_arrows(edit lines: List<Text>, study: Study) {
  lines.extend(["", "Arrows"])
  for ends, arrow in study.trace.arrows.by_ends {
    if study.hidden.has_arrow(ends) { continue }
    cited = "line {arrow.taking_line().number}, held since line {arrow.holding_line(ends.0).number}"
    lines.push("  {wording.arrow_name(study, ends)}: {cited}, {wording.times_seen(arrow)}")
  }
}

pub fn write(study: Study) -> Text {
  var lines: List<Text> = [wording.headline(study)]
  lines.extend(wording.summary(study))
  lines.extend(wording.caveats(study))
  add_ranks(edit lines, study)
  add_circles(edit lines, study)
  add_arrows(edit lines, study)

  var text = ""
  for line in take lines {
    text.add(printable(line))
    text.push('\n')
  }

  text
}

// Whether a file with this first line and this last one is a report.
pub fn is_report(first: [u8], last: [u8]) -> Bool {
  first.contains(" dangerous circle")
    and first.ends_with(" protected")
    and (last == "Arrows" or last.contains(", held since line "))
}
