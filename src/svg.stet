// Drawing on an A4 page, at 96 units to the inch.
import markup

pub const page_width = 794
pub const page_height = 1123
pub const margin = 44
pub const right = page_width - margin
pub const center = page_width / 2

// The colors are dark or pale enough to survive a black-and-white copier.
pub const ink = "#2b2118"
pub const faded = "#6b5a45"
pub const rule = "#b9a784"
pub const red = "#a3241b"
pub const parchment = "#f8f0dc"

pub type Face = roman | italic | bold
pub type Anchor = start | middle | end

pub data Pen { size: Int, face: Face = :roman, color: Text = ink, anchor: Anchor = :start }

// A browser shrinks a page to the paper's width but not to its height, and US Letter is shorter
// than A4. Inside an SVG a style is read as markup, so it mustn't have a < or an & in it.
const fit_to_paper: Html = `<style>@media print { svg { max-height: 100vh } }</style>`

// With `xml()`, this is a whole file.
pub fn page(title: Str, parts: [Html]) -> Html {
  """
    <svg xmlns="http://www.w3.org/2000/svg" width="210mm" height="297mm" viewBox="0 0 {page_width} {page_height}" font-family="'Times New Roman', 'Liberation Serif', Times, serif">
    <title>{title}</title>
    {fit_to_paper}
    <rect width="{page_width}" height="{page_height}" fill="white"/>
    {Html.join(parts)}</svg>

    """
}

pub fn text(x: Int, y: Int, words: Str, pen: Pen) -> Html {
  slant = if pen.face == :italic { "italic" } else { "normal" }
  weight = if pen.face == :bold { "bold" } else { "normal" }
  """
    <text x="{x}" y="{y}" font-size="{pen.size}" font-style="{slant}" font-weight="{weight}" fill="{pen.color}" text-anchor="{pen.anchor.name}">{words}</text>

    """
}

// The first line's baseline is at `y`.
pub fn paragraph(x: Int, y: Int, lines: [Text], pen: Pen) -> Html {
  Html.join(List.filled_by(lines.size, at => text(x, y + at * pen.leading(), lines[at], pen)))
}

pub fn line(
  x1: Int,
  y1: Int,
  x2: Int,
  y2: Int,
  color: Str,
  width: Int = 1,
  dashes: Str = "none",
) -> Html {
  """
    <line x1="{x1}" y1="{y1}" x2="{x2}" y2="{y2}" stroke="{color}" stroke-width="{width}" stroke-dasharray="{dashes}"/>

    """
}

pub fn rectangle(x: Int, y: Int, width: Int, height: Int, fill: Str, stroke: Str = "none") -> Html {
  """
    <rect x="{x}" y="{y}" width="{width}" height="{height}" fill="{fill}" stroke="{stroke}"/>

    """
}

pub fn circle(x: Int, y: Int, radius: Int, fill: Str, stroke: Str = "none") -> Html {
  """
    <circle cx="{x}" cy="{y}" r="{radius}" fill="{fill}" stroke="{stroke}"/>

    """
}

pub fn polygon(corners: [(Int, Int)], fill: Str, stroke: Str = "none") -> Html {
  points = corners.map(((x, y)) => "{x},{y}").join(" ")
  """
    <polygon points="{points}" fill="{fill}" stroke="{stroke}" stroke-linejoin="round"/>

    """
}

// The distance from one line's baseline to the next.
pub fn Pen.leading(self) -> Int { @size * 6 / 5 }

// Returns the width of the words in Times, erring on the wide side.
pub fn Pen.width(self, words: Str) -> Int {
  thousandths = words.char_list().sum(c => char_width(c))
  (thousandths * @size * if @face == :bold { 112 } else { 102 }).ceil_div(100_000)
}

table char_width(c: Char) -> Int {
  ' ' or '.' or ','                      => 250
  'i' or 'j' or 'l' or 't' or ':' or ';' => 278
  'f' or 'r' or 's' or '-' or 'I'        => 389
  'a' or 'c' or 'e'                      => 460
  'm' or 'w'                             => 778
  'M' or 'W' or '—'                      => 1000
  'A'..='Z'                              => 722
  else                                   => 500
}

// Breaks the words into lines of at most `width`. A word that's wider has a line to itself.
pub fn Pen.wrap(self, words: Str, width: Int) -> List<Text> {
  var lines = List<Text>()
  for word in words.words() {
    if lines.last() is some(last) and @width("{last} {word}") <= width {
      lines[lines.size - 1] += " {word}"
    } else {
      lines.push(word)
    }
  }

  lines
}
