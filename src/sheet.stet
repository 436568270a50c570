// The pupil's page. It's drawn from a Handout, so it can't see which scrap is false.
import markup
import random
import ./chronicle { Handout, Scrap }
import ./dice { pick }
import ./kingdom { Kingdom, Subject }
import ./letterhead
import ./nameplate
import ./svg { Pen, faded, margin, red, right }
import ./wording { capitalized }

pub const columns = 3
const gutter = 11
const column_width = (right - margin - (columns - 1) * gutter) / columns

const scraps_top = 232
const scraps_height = 672
const blanks_top = 936

const body = Pen { size: 14 }

// `start` is a year to write in the first blank, and `name` goes on the Name line.
pub fn draw(handout: Handout, start: Int? = none, name: Str? = none) -> Html {
  Handout { realm, scraps, reference } = handout
  task = "A historian copied out these {scraps.size} scraps, and made one mistake. They cannot all be true, but take away the right one and the rest agree. Which is it? Look for chains of scraps whose dates clash. The mistake is in every one."
  svg.page("The Historian’s One Mistake: {reference}", [
    letterhead.heading("The Historian’s One Mistake", realm),
    svg.paragraph(margin, 120, body.wrap(task, right - margin), body),
    draw_certainties(realm),
    draw_scraps(scraps),
    draw_blanks(realm, start),
    draw_answer_line(),
    name.map(it => nameplate.draw(margin + 42, 1093, it)) else "",
    letterhead.footer(reference),
  ])
}

fn draw_certainties(realm: Kingdom) -> Html {
  rulers = realm.reigns().map(reign => reign.name).join(", then ")
  lines: List<Text> = [
    "The rulers were {rulers}.",
    "Each new ruler was crowned in the year that the last one died.",
    "Count in whole years: ten years after 400 is 410, and a reign from 400 to 410 lasts ten years.",
    "“During” includes the first year and the last. “Before” and “after” never mean in the same year.",
  ]
  label = Pen { size: 13, face: :bold, color: red }
  Html.join([
    svg.rectangle(margin, 149, right - margin, 72, "none", svg.rule),
    svg.paragraph(margin + 12, 182, ["You may", "trust this"], label),
    svg.paragraph(margin + 88, 167, lines, Pen { size: 13 }),
  ])
}

// The most height that a scrap can have, and the size of the writing on it.
data Layout { height: Int, size: Int }

fn layout_for(scrap_count: Size) -> Layout {
  rows = scrap_count.ceil_div(columns)
  Layout {
    height: scraps_height / rows - 8,
    size: if rows <= 3 { 19 } else if rows <= 5 { 16 } else { 14 },
  }
}

fn draw_scraps(scraps: [Scrap]) -> Html {
  layout = layout_for(scraps.size)
  pitch = scraps_height / scraps.size.ceil_div(columns)
  var parts = List<Html>()
  for at, scrap in scraps {
    row = at / columns
    missing = max((row + 1) * columns - scraps.size, 0)  // A short last row is centered.
    x = margin + (2 * (at % columns) + missing) * (column_width + gutter) / 2
    parts.push(draw_scrap(scrap, x, scraps_top + row * pitch + pitch / 2, layout))
  }

  Html.join(parts)
}

const parchments: List<Text> = ["#f8f0dc", "#f5ead0", "#faf4e4", "#f3e9d6"]
const text_left = 36
const text_width = column_width - text_left - 9

// The height that a scrap needs besides its lines, for its edges and the name of its source.
const padding = 28

// Returns how many lines fit on a scrap.
fn Layout.room(self) -> Int { (@height - padding) / Pen { size: @size }.leading() }

fn draw_scrap(scrap: Scrap, x: Int, middle: Int, layout: Layout) -> Html {
  pen = Pen { size: layout.size }
  small = Pen { size: layout.size * 6 / 7, face: :italic, color: faded }
  lines = pen.wrap(scrap.sentence, text_width)
  var aside = small.wrap(scrap.aside else "", text_width)
  if lines.size + aside.size > layout.room() { aside.clear() }

  // A scrap is torn to the size of its writing, with some to spare if the sheet has room.
  needed = padding + lines.size * pen.leading() + aside.size * small.leading()
  height = min(needed + 2 * layout.size, layout.height)
  top = layout.size + 8 + (height - needed) / 4

  var rng = random.new(scrap.sentence.bytes.sum(byte => Int(byte)) * 1000 + x + middle)
  credit = Pen { size: 11, color: faded, anchor: :end }
  parts: List<Html> = [
    svg.polygon(torn_edge(edit rng, height), pick(edit rng, parchments), svg.rule),
    svg.text(20, top + 6, scrap.letter, Pen { size: 23, face: :bold, color: red, anchor: :middle }),
    svg.paragraph(text_left, top, lines, pen),
    svg.paragraph(text_left, top + lines.size * pen.leading(), aside, small),
    svg.text(column_width - 12, height - 11, "— {scrap.source}", credit),
  ]
  tilt = (F64(rng.between(-12, 12)) / 10).to_fixed(1)
  """
    <g class="scrap" transform="translate({x} {middle - height / 2}) rotate({tilt} {column_width / 2} {height / 2})">
    {Html.join(parts)}</g>

    """
}

// Returns the corners of a ragged rectangle, clockwise from its top left.
fn torn_edge(edit rng: random.Rng, height: Int) -> List<(Int, Int)> {
  var corners = List<(Int, Int)>()
  for x, depth in tear(edit rng, column_width) { corners.push((x, depth)) }
  for y, depth in tear(edit rng, height) { corners.push((column_width - depth, y)) }
  for x, depth in tear(edit rng, column_width) { corners.push((column_width - x, height - depth)) }
  for y, depth in tear(edit rng, height) { corners.push((depth, height - y)) }
  corners
}

// Returns how deep the tear goes at points along one side.
fn tear(edit rng: random.Rng, length: Int) -> Map<Int, Int> {
  var depths = Map<Int, Int>(), along = rng.between(4, 9)
  while along < length - 4 {
    depths[along] = if rng.chance(0.12) { rng.between(4, 6) } else { rng.between(0, 2) }
    along += rng.between(4, 13)
  }

  depths
}

// Draws a place to write each date, in an order that says nothing about when it was.
fn draw_blanks(realm: Kingdom, start: Int?) -> Html {
  prompt = "Once you have found it, the other scraps will give you every one of these years."
  var parts: List<Html> = [svg.text(margin, blanks_top - 8, prompt, Pen { ..body, face: :italic })]
  if start is not none {
    assurance = "One year is filled in. You may trust it."
    parts.push(svg.text(right, blanks_top - 8, assurance, Pen {
      ..body,
      face: :bold,
      anchor: :end,
    }))
  }

  for at, subject in realm.subjects {
    x = margin + at % columns * (column_width + gutter)
    y = blanks_top + 22 + at / columns * 30
    parts.push(draw_blank(subject, x, y, if at == 0 { start } else { none }))
  }

  Html.join(parts)
}

fn draw_blank(subject: Subject, x: Int, y: Int, start: Int?) -> Html {
  end = x + column_width - 10
  var parts: List<Html> = [
    svg.text(x, y, capitalized(subject.name), Pen { size: 13 }),
    svg.line(end - 38, y + 2, end, y + 2, faded),
  ]
  if subject.first != subject.last {
    parts.push(svg.line(end - 96, y + 2, end - 58, y + 2, faded))
    parts.push(svg.text(end - 48, y, "to", Pen { size: 13, color: faded, anchor: :middle }))
  }

  if start is some(year) {
    parts.push(svg.text(end - 77, y - 2, "{year}", Pen { size: 16, face: :bold, anchor: :middle }))
  }

  Html.join(parts)
}

fn draw_answer_line() -> Html {
  label = Pen { size: 15, face: :bold, color: red }
  Html.join([
    svg.text(margin, 1062, "The mistake is scrap", label),
    svg.rectangle(margin + 142, 1040, 32, 30, "none", red),
    svg.text(margin + 184, 1062, "because", label),
    svg.line(margin + 242, 1064, right, 1064, faded),
    svg.text(margin, 1094, "Name", Pen { size: 13, color: faded }),
    svg.line(margin + 38, 1096, margin + 300, 1096, faded),
  ])
}
