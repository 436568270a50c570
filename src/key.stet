// The teacher's page: the mistake, the corrected timeline, and the two chains that convict it.
import markup
import ./chronicle { Chronicle }
import ./facts { Date }
import ./kingdom { Kind, Kingdom, Subject }
import ./letterhead
import ./nameplate
import ./reckoning { Reckoning, Stop }
import ./svg { Pen, center, faded, ink, margin, red, right }
import ./wording { capitalized }

const heading = Pen { size: 16, face: :bold, color: red }
const body = Pen { size: 14 }

const timeline_top = 208
const bottom = 1066

// `name` is the pupil's, and goes at the foot.
pub fn draw(made: Chronicle, name: Str? = none) -> Html {
  reckonings = reckonings_of(made)
  subject_count = made.realm.subjects.size
  stop_height = stop_height_for(subject_count, reckonings.map(it => it.stops.size))
  subject_height = stop_height * 2 / 3

  var parts: List<Html> = [
    letterhead.heading("Key to the One Mistake", made.realm),
    draw_verdict(made),
    draw_timeline(made, subject_height),
  ]
  var top = timeline_top + timeline_padding + subject_count * subject_height
  for at, it in reckonings {
    parts.push(draw_chain(made, it, at + 1, top, stop_height))
    top += chain_padding + it.stops.size * stop_height
  }

  letter = made.mistake().letter
  moral =
    "Only {letter} is in both chains. Take away any other scrap, and one of them still clashes."
  parts.push(svg.text(center, top + 6, moral, Pen { ..heading, size: 15, anchor: :middle }))
  if name is some(it) { parts.push(nameplate.draw(margin, 1094, it)) }
  parts.push(letterhead.footer(made.reference()))
  svg.page("Key to {made.reference()}", parts)
}

fn reckonings_of(made: Chronicle) -> List<Reckoning> {
  made.chains().map(chain => reckoning.follow(chain, made.facts(), made.truth()))
}

fn letters_in(made: Chronicle, it: Reckoning) -> Text {
  Set.of(it.stops.filter_map(stop => stop.scrap)).map(at => made.scraps[at].letter).join(", ")
}

// Returns each chain's letters as the key lists them, as in "C, F, B".
pub fn chain_letters(made: Chronicle) -> List<Text> {
  reckonings_of(made).map(it => letters_in(made, it))
}

// The rows share what the headings leave of the page. One in the timeline gets two thirds as much
// as one in a chain.
fn stop_height_for(subject_count: Size, stop_counts: [Int]) -> Int {
  spare = bottom - timeline_top - timeline_padding - stop_counts.size * chain_padding
  min(spare * 3 / (stop_counts.sum() * 3 + subject_count * 2), 60)
}

fn draw_verdict(made: Chronicle) -> Html {
  culprit = made.mistake()
  label = Pen { size: 13, face: :italic, color: faded, anchor: :end }
  Html.join([
    svg.rectangle(margin, 108, right - margin, 76, svg.parchment, svg.rule),
    svg.text(margin + 12, 130, "The mistake is scrap {culprit.letter}.", Pen {
      ..heading,
      size: 18,
    }),
    svg.text(margin + 90, 153, "It says", label),
    svg.text(margin + 100, 153, culprit.sentence, body),
    svg.text(margin + 90, 173, "It should say", label),
    svg.text(margin + 100, 173, made.correction, body),
  ])
}

// Lays the years from `first` to `last` along the page.
data Scale { first: Int, last: Int, left: Int, width: Int } where first < last

fn Scale.spanning(years: [Int], left: Int, width: Int) -> Scale {
  first = years.min() else panic("there are years to draw")
  last = years.max() else panic("there are years to draw")
  Scale { first, last, left, width }
}

fn Scale.x(self, year: Int) -> Int { @left + (year - @first) * @width / (@last - @first) }

// The height of the timeline's heading and axis.
const timeline_padding = 62

fn draw_timeline(made: Chronicle, row_height: Int) -> Html {
  realm = made.realm
  truth = made.truth()
  scale = Scale.spanning(truth[1..], margin + 160, right - margin - 196)
  top = timeline_top + 10
  axis = top + realm.subjects.size * row_height + 3
  note = Pen { size: 12, face: :italic, color: faded, anchor: :end }
  var parts: List<Html> = [
    svg.text(margin, timeline_top, "The corrected timeline", heading),
    svg.text(right, timeline_top, "The mistake was about the years in red.", note),
    svg.line(scale.left - 10, axis, scale.left + scale.width + 10, axis, faded),
  ]

  for year in scale.first..=scale.last {
    x = scale.x(year)
    parts.push(svg.line(x, axis, x, axis + if year % 5 == 0 { 5 } else { 2 }, faded))
    if year % 10 == 0 {
      parts.push(svg.line(x, top, x, axis, "#ece4d2"))
      parts.push(svg.text(x, axis + 16, "{year}", Pen { size: 11, color: faded, anchor: :middle }))
    }
  }

  corrected = made.corrected_fact().bounds().flat_map(bound => [bound.from, bound.to])
  for at, subject in realm.subjects {
    y = top + at * row_height + row_height / 2
    parts.push(draw_subject(subject, truth, corrected, scale, y))
  }

  Html.join(parts)
}

table color_of(kind: Kind) -> Str {
  :reign    => "#c9a23f"
  :voyage   => "#4f83a8"
  :building => "#7f9460"
  :event(_) => "#6d4a78"
}

fn draw_subject(subject: Subject, truth: [Int], corrected: [Date], scale: Scale, y: Int) -> Html {
  (start, end) = (scale.x(truth[subject.first]), scale.x(truth[subject.last]))
  color = color_of(subject.kind)
  var parts: List<Html> = [
    svg.text(margin, y + 4, capitalized(subject.name), Pen { size: 13 }),
    svg.line(margin + 112, y, start - 38, y, svg.rule, dashes: "1 4"),
    svg.text(start - 9, y + 4, "{truth[subject.first]}", year_pen(corrected, subject.first, :end)),
  ]
  if subject.first == subject.last {
    parts.push(svg.polygon([(start - 6, y), (start, y - 7), (start + 6, y), (start, y + 7)], color))
  } else {
    pen = year_pen(corrected, subject.last, :start)
    parts.push(svg.rectangle(start, y - 6, end - start, 12, color))
    parts.push(svg.text(end + 9, y + 4, "{truth[subject.last]}", pen))
  }

  "<g class=\"subject\">\n{Html.join(parts)}</g>\n"
}

fn year_pen(corrected: [Date], date: Date, anchor: svg.Anchor) -> Pen {
  if corrected.has(date) {
    Pen { size: 13, face: :bold, color: red, anchor }
  } else {
    Pen { size: 12, anchor }
  }
}

// The height of a chain's heading and conclusion.
const chain_padding = 64
const picture_left = right - 186

// Each stop has a row, with its reasoning on the left and its place among the years on the right.
fn draw_chain(made: Chronicle, it: Reckoning, number: Int, top: Int, row_height: Int) -> Html {
  scale = Scale.spanning(it.stops.map(stop => stop.year), picture_left, 150)
  (early, late) = (scale.x(it.early.year), scale.x(it.late.year))
  end = top + 8 + it.stops.size * row_height
  gap = (it.late.year - it.early.year).with_noun("year", "years")
  measure = if it.late.is_limit { "{gap} or more" } else { gap }
  var parts: List<Html> = [
    svg.line(margin, top - 19, right, top - 19, svg.rule),
    svg.text(margin, top, "Chain {number}: scraps {letters_in(made, it)}", heading),
    svg.rectangle(early, top, late - early, end - top, "#f6dcd6"),
    svg.text((early + late) / 2, end + 16, measure, Pen { size: 12, color: red, anchor: :middle }),
    svg.text(margin + 30, end + 16, conclusion(it), Pen { size: 13, face: :bold, color: red }),
  ]

  for at, stop in it.stops {
    y = top + 8 + at * row_height + row_height / 2
    color = if stop.scrap == made.culprit() { red } else { ink }
    parts.push(draw_reasoning(made, stop, color, y))

    // A scrap that gives a year outright doesn't start from the stop above it.
    x = scale.x(stop.year)
    is_leftward = at > 0 and stop.year < it.stops[at - 1].year
    if at > 0 and stop.date != it.stops[at - 1].date {
      parts.push(draw_arrow(scale.x(it.stops[at - 1].year), y - row_height, x, y, color))
    }

    pen = Pen { size: 12, color, anchor: if is_leftward { :end } else { :start } }
    mark = if stop.is_limit { "{stop.year}+" } else { "{stop.year}" }
    parts.push(svg.circle(x, y, 3, if stop.is_limit { "white" } else { color }, color))
    parts.push(svg.text(if is_leftward { x - 7 } else { x + 7 }, y + 4, mark, pen))
  }

  "<g class=\"chain\">\n{Html.join(parts)}</g>\n"
}

// Goes down from one stop to the next row, and then across to the next stop.
fn draw_arrow(from_x: Int, from_y: Int, x: Int, y: Int, color: Str) -> Html {
  way = (x - from_x).sign()
  var parts: List<Html> = [
    svg.line(from_x, from_y + 3, from_x, y, color),
    svg.line(from_x, y, x, y, color),
  ]
  if (x - from_x).abs() >= 12 {
    parts.push(svg.polygon([(x - 4 * way, y), (x - 11 * way, y - 3), (x - 11 * way, y + 3)], color))
  }

  Html.join(parts)
}

const quotation = Pen { size: 11, face: :italic, color: faded }
const deduction = Pen { size: 13 }

// This leaves room for a year to the left of the picture.
const reasoning_width = picture_left - 42 - (margin + 30)

fn pen_for_quoting(sentence: Str) -> Pen {
  if quotation.width(sentence) <= reasoning_width {
    quotation
  } else {
    Pen { ..quotation, size: 10 }
  }
}

fn draw_reasoning(made: Chronicle, stop: Stop, color: Str, y: Int) -> Html {
  x = margin + 30
  found = "{happenings(made.realm, stop.date)} in {year_of(stop)}."
  at = stop.scrap else return Html.join([
    svg.text(x, y - 3, "Any year will do for a start.", quotation),
    svg.text(x, y + 10, "Suppose {found}", deduction),
  ])

  scrap = made.scraps[at]
  Html.join([
    svg.circle(margin + 11, y, 10, if color == red { red } else { svg.parchment }, color),
    svg.text(margin + 11, y + 4, scrap.letter, Pen {
      size: 13,
      face: :bold,
      color: if color == red { "white" } else { ink },
      anchor: :middle,
    }),
    svg.text(x, y - 3, scrap.sentence, pen_for_quoting(scrap.sentence)),
    svg.text(x, y + 10, "So {found}", Pen { ..deduction, color }),
  ])
}

// A change of ruler gets both of its names, since two scraps may call it by different ones.
fn happenings(realm: Kingdom, date: Date) -> Text {
  realm.subjects_at(date).map(subject => wording.clause(subject, date)).join(" and ")
}

fn year_of(stop: Stop) -> Text {
  if stop.is_limit { "{stop.year} or later" } else { "{stop.year}" }
}

fn conclusion(it: Reckoning) -> Text {
  "That cannot have happened both in {it.early.year} and in {year_of(it.late)}."
}
