// The shapes that the picture is made of. Their classes are defined in style.html.
import markup
import unicode
import ./findings { Role }
import ./wording { printable }

pub data Point { x: F64, y: F64 }

pub fn Point.coordinates(self) -> Text { "{short(@x)} {short(@y)}" }

// Shapes that lie between the origin and (width, height).
pub data Drawing { shapes: List<Html> = [], width: F64 = 0.0, height: F64 = 0.0 }

pub fn Drawing.add(edit self, take shape: Html) { @shapes.push(shape) }

pub fn Drawing.place(edit self, other: Drawing, x: F64, y: F64) {
  @add("<g transform=\"translate({short(x)} {short(y)})\">\n{other.shapes}</g>\n")
}

pub fn Drawing.document(self, title: Str) -> Text {
  width = @width.ceil()
  height = @height.ceil()
  page: Html = """
    <svg xmlns="http://www.w3.org/2000/svg" width="{width}" height="{height}" viewBox="0 0 {width} {height}">
    <title>{title}</title>
    {style}<rect class="paper" width="100%" height="100%"/>
    {@shapes}</svg>

    """
  page.xml()
}

const style: Html = embed "style.html"

// A tenth of a pixel is precise enough, and keeps the file small.
pub fn short(length: F64) -> F64 { (length * 10.0).round() / 10.0 }

// An SVG can't measure its text, so names and log lines are set in a font of fixed width.
pub const code_column = 7.85
pub const line_height = 21.0

fn columns(text: Str) -> F64 { F64(unicode.display_width(text)) }

fn code_width(text: Str) -> F64 { columns(text) * code_column }

// The most room that a character of a sentence takes, which is in bold. Beyond Latin, Greek and
// Cyrillic it may come from any font, so it gets room for the widest. test/sentences.py measures
// these in a browser.
table max_char_width(char: Char) -> F64 {
  'f' or 'i' or 'j' or 'l' or 'r' or 't'       => 5.5
  ' ' or ',' or '.'                            => 5.5
  'M' or 'W' or 'm' or '%' or '@' or '→'       => 14.3
  'A'..='Z' or 'w' or '&'                      => 11.4
  'b' or 'd' or 'g' or 'h' or 'n'..='q' or 'u' => 8.6
  '+' or '<'..='?' or '^' or '~'               => 8.6
  '!'..='~'                                    => 7.8
  '\u{a0}'..='\u{17f}' or '\u{370}'..='\u{52f}' => 16.6
  '\u{fffd}'                                   => 14.4
  else                                         => 25.0
}

// Text gets at least the room of a fixed width, which leaves some slack for another font.
fn prose_width(text: Str) -> F64 {
  var width = 0.0
  for char in text.chars { width += max_char_width(char) }
  max(width, code_width(text))
}

fn cut_into_rows(text: Str, width: F64, measure: fn(Str) -> F64) -> List<Text> {
  var rows: List<Text> = [""], used = 0.0
  for grapheme in unicode.graphemes(text) {
    needed = measure(grapheme)
    if used + needed > width {
      rows.push("")
      used = 0.0
    }

    rows[rows.size - 1].add(grapheme)
    used += needed
  }

  rows
}

// Cuts a log line into rows that fit the width, and keeps all of its spaces.
pub fn code_rows(text: Str, width: F64) -> List<Text> {
  cut_into_rows(printable(text), width, code_width)
}

// Wraps a sentence at its spaces, and inside any word that's too long for a row.
pub fn prose_rows(text: Str, width: F64) -> List<Text> {
  var rows = List<Text>()
  for word in printable(text).words() {
    if rows.last() is some(row) and prose_width("{row} {word}") <= width {
      rows[rows.size - 1].add(" {word}")
    } else {
      rows.append(cut_into_rows(word, width, prose_width))
    }
  }

  rows
}

// `y` is the middle of the row of text.
pub fn text(class: Str, x: F64, y: F64, words: Str) -> Html {
  "<text class=\"{class}\" x=\"{short(x)}\" y=\"{short(y + 4.5)}\">{words}</text>\n"
}

pub fn rect(class: Str, x: F64, y: F64, width: F64, height: F64, corner: F64) -> Html {
  """
    <rect class="{class}" x="{short(x)}" y="{short(y)}" width="{short(width)}" height="{short(height)}" rx="{corner}"/>

    """
}

// Adds a sentence at the bottom of the drawing.
pub fn Drawing.add_prose(edit self, class: Str, x: F64, width: F64, sentence: Str) {
  for row in prose_rows(sentence, width) {
    @add(text(class, x, @height + line_height / 2.0, row))
    @height += line_height
  }
}

// How far an arrowhead reaches past the end of its path.
pub const arrowhead = 9.0

pub fn arrow(role: Role, path: Str) -> Html { "<path class=\"arrow {role.name}\" d=\"{path}\"/>\n" }

// Shows `hint` when the pointer rests on the shapes.
pub fn with_hint(hint: Str, shapes: [Html]) -> Html { "<g><title>{hint}</title>\n{shapes}</g>\n" }

pub const tag_height = 17.0

pub fn tag_width(line_number: Int) -> F64 { columns("{line_number}") * 6.7 + 13.0 }

// The number of the log line that an arrow cites.
pub fn tag(role: Role, center: Point, line_number: Int) -> Html {
  width = tag_width(line_number)
  shape = rect("", center.x - width / 2.0, center.y - tag_height / 2.0, width, tag_height, 8.5)
  "<g class=\"tag {role.name}\">{shape}{text("", center.x, center.y - 0.5, "{line_number}")}</g>\n"
}

pub table BoxSize | height: F64 | column: F64 {
  small           | 30.0        | 7.85
  large           | 36.0        | 9.05
}

// A long name loses its middle, since paths and addresses tend to differ at their ends.
pub fn label(name: Str) -> Text {
  shown = printable(name)
  if unicode.display_width(shown) <= 24 { return shown }
  unicode.truncate(shown, 12, "") + unicode.truncate_start(shown, 12)
}

pub fn box_width(size: BoxSize, name: Str) -> F64 {
  max(columns(label(name)) * size.column + 24.0, 56.0)
}

pub fn box(size: BoxSize, role: Role, center: Point, name: Str) -> Html {
  width = box_width(size, name)
  shape = rect("", center.x - width / 2.0, center.y - size.height / 2.0, width, size.height, 7.0)
  words = text("", center.x, center.y, label(name))
  "<g class=\"lock {size.name} {role.name}\"><title>{printable(name)}</title>{shape}{words}</g>\n"
}
