// The heading and the footer that the different kinds of page share.
import markup
import ./kingdom { Kingdom }
import ./svg { Pen, center, faded, margin, red, right }
import ./wording { capitalized }

pub fn heading(title: Str, realm: Kingdom) -> Html {
  subtitle = "Scraps from the Chronicle of {realm.name}"
  Html.join([
    svg.text(center, 66, title, Pen { size: 32, color: red, anchor: :middle }),
    svg.text(center, 91, subtitle, Pen { size: 17, face: :italic, color: faded, anchor: :middle }),
    svg.line(margin, 86, center - 170, 86, svg.rule),
    svg.line(center + 170, 86, right, 86, svg.rule),
  ])
}

pub fn footer(reference: Str) -> Html {
  svg.text(right, 1094, capitalized(reference), Pen { size: 11, color: faded, anchor: :end })
}
