// Reads a picture back as a person would: by where its shapes lie, and what color the style sheet
// makes them. It imports nothing of the program, and expects each shape to begin a line.

pub data Spot { x: F64, y: F64 }

fn Spot.distance(self, other: Spot) -> F64 {
  ((@x - other.x).powi(2) + (@y - other.y).powi(2)).sqrt()
}

// A lock's box, or a tag. Like an arrow's, its `role` is what its color means.
pub data Label { center: Spot, width: F64, height: F64, words: Text, role: Text }

// How far the spot is outside the box. It's negative inside.
fn Label.gap(self, spot: Spot) -> F64 {
  max((spot.x - @center.x).abs() - @width / 2.0, (spot.y - @center.y).abs() - @height / 2.0)
}

// A path goes through its `stops`, and its arrowhead ends at `tip`.
data Stroke { stops: List<Spot>, tip: Spot, role: Text, hint: List<Text> }

fn Stroke.leaves(self, box: Label) -> Bool { -0.5 < box.gap(@stops[0]) < 3.5 }

// The head begins about its own length from the box, and points toward it, perhaps at a slant.
fn Stroke.points_at(self, box: Label) -> Bool {
  -0.5 < box.gap(@tip) < box.gap(@stops[@stops.size - 1]) < 10.5
}

fn Stroke.passes(self, tag: Label) -> Bool {
  @stops[1..@stops.size - 1].any(stop => tag.gap(stop) < 0.5)
}

// The first row of a quoted log line, and the number beside it.
pub data Quoted { number: Int, text: Text, is_tagged: Bool }

// The hierarchy, or a circle's card.
pub data Panel {
  texts: List<Text> = [],
  boxes: List<Label> = [],
  tags: List<Label> = [],
  strokes: List<Stroke> = [],
  legend: List<(Text, Text)> = [],
  quotes: List<Quoted> = [],
  is_fenced: Bool = false,
}

pub data DrawnArrow { from: Label, to: Label, tag: Label, role: Text, hint: List<Text> }

fn only(labels: [Label]) -> Label {
  expect labels.size == 1
  labels[0]
}

pub fn Panel.arrows(self) -> List<DrawnArrow> {
  @strokes.map(stroke => DrawnArrow {
    from: only(@boxes.filter(box => stroke.leaves(box))),
    to: only(@boxes.filter(box => stroke.points_at(box))),
    tag: only(@tags.filter(tag => stroke.passes(tag))),
    role: stroke.role,
    hint: stroke.hint,
  })
}

fn between(text: Str, start: Str, end: Str) -> Text {
  rest = text.cut_text(start).1 else panic("the picture lacks something that's always there")
  rest.cut_text(end).0
}

fn numbers(text: Str) -> List<F64> {
  text.words().map(word => word.to_float() else panic("it's a number"))
}

fn length(line: Str, attribute: Str) -> F64 { numbers(between(line, " {attribute}=\"", "\""))[0] }

table meaning(color: Str) -> Str {
  "#c8321f"                        => "dangerous"  // red
  "#0b7d6e"                        => "protected"  // green
  "#a86a00"                        => "long"       // amber
  "#8593a5" or "#46566a" or "#fff" => "orderly"    // gray or white
  else                             => "unknown"
}

// A property's value in the first of these rules that the style sheet has.
fn styled(file: Str, selectors: [Text], property: Str) -> Text {
  sheet = between(file, "<style>", "</style>")
  for selector in selectors {
    for rule in sheet.lines() {
      if rule.cut('{').0.split(',').any(each => each.trim() == selector) {
        return between(rule, " {property}: ", " ").trim_suffix(";")
      }
    }
  }

  panic("each shape has a style")
}

fn read_stroke(file: Str, line: Str, origin: Spot, hint: [Text]) -> Stroke {
  var path = between(line, " d=\"", "\"")
  for command in ["C", "A", "L", "h", "a"] { path = path.replace(command, ";{command}") }

  // An arrowhead points away from `behind`.
  var stops = List<Spot>(), pen = origin, behind = origin
  for command in path.split(';') {
    values = numbers(command[1..])
    behind = pen
    match (command[..1], values[..]) {
      ("M" | "L", [x, y]) => pen = Spot { x: origin.x + x, y: origin.y + y }
      ("h", [across]) => pen.x += across
      ("C", [_, _, control_x, control_y, x, y]) => {
        behind = Spot { x: origin.x + control_x, y: origin.y + control_y }
        pen = Spot { x: origin.x + x, y: origin.y + y }
      }
      ("a", [radius, _, _, _, sweep, across, down]) => {
        expect sweep == 1.0 and across == 0.0 and down == 2.0 * radius
        stops.push(Spot { x: pen.x + radius, y: pen.y + radius })
        pen.y += down
      }
      ("A", [radius, _, _, large, sweep, x, y]) => {
        expect large == 0.0 and sweep == 1.0
        pen = Spot { x: origin.x + x, y: origin.y + y }
        turn = min(pen.distance(behind) / (2.0 * radius), 1.0).asin()
        heading = (pen.y - behind.y).atan2(pen.x - behind.x) + turn
        behind = Spot { x: pen.x - heading.cos(), y: pen.y - heading.sin() }
      }
      else => panic("the viewer knows each kind of path")
    }

    stops.push(pen)
  }

  selectors = [".arrow.{between(line, "\"arrow ", "\"")}", ".arrow"]
  color = styled(file, selectors, "stroke")
  head = between(styled(file, selectors, "marker-end"), "#", ")")
  marker = between(file, "<marker id=\"{head}\"", "</marker>")
  expect marker.contains("fill=\"{color}\"") and marker.contains("orient=\"auto\"")

  reach = (length(marker, "markerWidth") - length(marker, "refX")) / pen.distance(behind)
  tip = Spot { x: pen.x + (pen.x - behind.x) * reach, y: pen.y + (pen.y - behind.y) * reach }
  Stroke { stops, tip, role: meaning(color), hint }
}

// A label's rectangle is on one line, and its words are on the next.
fn read_label(file: Str, lines: [Str], origin: Spot, color: Str) -> Label {
  (width, height) = (length(lines[0], "width"), length(lines[0], "height"))
  (left, top) = (origin.x + length(lines[0], "x"), origin.y + length(lines[0], "y"))
  expect left >= 0.0 and left + width <= length(file, "width")
  expect top >= 0.0 and top + height <= length(file, "height")

  center = Spot { x: left + width / 2.0, y: top + height / 2.0 }
  label = Label { center, width, height, words: between(lines[1], ">", "<"), role: meaning(color) }
  anchor = Spot { x: origin.x + length(lines[1], "x"), y: origin.y + length(lines[1], "y") }
  expect label.gap(anchor) < 0.0
  label
}

// The last of these three lines is a row of a quote. If it's the first row, a number is beside it.
fn read_quote(lines: [Str]) -> Quoted? {
  is_tagged = lines[1] == "</g>"
  if not is_tagged and not lines[1].starts_with("<text class=\"code quiet end\"") { return none }
  beside = lines[if is_tagged { 0 } else { 1 }]
  expect (length(beside, "y") - length(lines[2], "y")).abs() < 1.0
  number = between(beside, ">", "<").to_int() else panic("a quote has a number")
  Quoted { number, text: between(lines[2], ">", "<"), is_tagged }
}

// The header, the hierarchy, and then each card.
pub fn panels(file: Str) -> List<Panel> {
  var found: List<Panel> = [Panel {}], origins: List<Spot> = [Spot { x: 0.0, y: 0.0 }]
  lines = file.lines()
  for at, line in lines {
    if line.starts_with("<rect class=\"panel\"") { found.push(Panel {}) }
    edit panel = found[found.size - 1]
    var origin = origins[origins.size - 1]
    if line.starts_with("<g transform") {
      shift = numbers(between(line, "translate(", ")"))
      origin = Spot { x: origin.x + shift[0], y: origin.y + shift[1] }
    } else if line.starts_with("<g class=\"lock ") {
      classes = between(line, "\"", "\"")
      color = styled(file, [".lock.{classes.words().list()[2]} rect", ".lock rect"], "stroke")
      panel.boxes.push(read_label(file, lines[at..], origin, color))
    } else if line.starts_with("<g class=\"tag ") {
      color = styled(file, [".tag.{between(line, "\"tag ", "\"")} rect", ".tag rect"], "fill")
      panel.tags.push(read_label(file, lines[at..], origin, color))
    } else if line.starts_with("<path class=\"arrow ") {
      hint =
        lines[at - 3..at].map(each => copy each.trim_prefix("<g><title>").trim_suffix("</title>"))
      stroke = read_stroke(file, line, origin, hint)
      if lines[at + 1].starts_with("<text") {
        panel.legend.push((stroke.role, between(lines[at + 1], ">", "<")))
      } else {
        panel.strokes.push(stroke)
      }
    } else if line.starts_with("<text class=\"code\"")
        or line.starts_with("<text class=\"code quiet\"") {
      if read_quote(lines[at - 2..at + 1]) is some(quote) { panel.quotes.push(quote) }
    } else if line.starts_with("<text") {
      panel.texts.push(between(line, ">", "<").replace("&#39;", "'"))
    } else if line.starts_with("<rect class=\"fence\"") {
      panel.is_fenced = true
    }

    if line.starts_with("<g") { origins.push(origin) }
    if line == "</g>" { _ = origins.pop() }
  }

  expect origins.size == 1
  found
}
