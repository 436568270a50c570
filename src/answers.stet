// The pages that a teacher marks a class from, with a few lines for each pupil.
import markup
import ./dealer { Seat }
import ./key
import ./kingdom { Subject }
import ./letterhead
import ./nameplate
import ./sheet
import ./svg { Pen, faded, margin, red, right }
import ./wording { capitalized }

const per_page = 10
const first_top = 80
const seat_height = 99

// The mistake and its chains are on the left. To their right are the correction and the years.
const years_left = margin + 166
const column_width = 184

const body = Pen { size: 12 }

// `reference` names the class.
pub fn draw(seats: [Seat], reference: Str) -> List<Html> {
  count = seats.size.ceil_div(per_page)
  var pages = List<Html>()
  for some_seats in seats.chunks(per_page) {
    var parts: List<Html> = [
      svg.text(margin, 66, "Answers to the One Mistake", Pen { size: 24, color: red }),
    ]
    for at, seat in some_seats { parts.push(draw_seat(seat, first_top + at * seat_height)) }
    place = "{reference}, page {pages.size + 1} of {count}"
    parts.push(letterhead.footer(place))
    pages.push(svg.page("Answers for {place}", parts))
  }

  pages
}

fn draw_seat(seat: Seat, top: Int) -> Html {
  made = seat.made
  label = Pen { ..body, face: :italic, color: faded, anchor: :end }
  verdict = Pen { size: 15, face: :bold, color: red }
  var parts: List<Html> = [
    svg.line(margin, top, right, top, svg.rule),
    nameplate.draw(margin, top + 18, seat.name),
    svg.text(right, top + 18, capitalized(made.reference()), Pen { ..body, anchor: :end }),
    svg.text(margin, top + 40, "Mistake: {made.mistake().letter}", verdict),
    svg.text(years_left - 8, top + 40, "It should say", label),
    svg.text(years_left, top + 40, made.correction, body),
  ]
  for at, letters in key.chain_letters(made) {
    parts.push(svg.text(margin, row_y(top, at), "Chain {at + 1}: {letters}", body))
  }

  // The years are in the same rows and columns as the sheet's blanks.
  for at, subject in made.realm.subjects {
    (x, y) = (years_left + at % sheet.columns * column_width, row_y(top, at / sheet.columns))
    parts.push(svg.text(x, y, capitalized(subject.name), body))
    parts.push(svg.text(x + 100, y, years_of(subject, made.truth()), Pen { ..body, face: :bold }))
  }

  "<g class=\"pupil\">\n{Html.join(parts)}</g>\n"
}

fn row_y(top: Int, row: Int) -> Int { top + 58 + row * 16 }

fn years_of(subject: Subject, truth: [Int]) -> Text {
  (first, last) = (truth[subject.first], truth[subject.last])
  if subject.first == subject.last { "{first}" } else { "{first} to {last}" }
}
