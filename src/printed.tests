// Helpers for reading a finished page, as it's written in SVG. They share nothing with the code
// that draws it.

pub const black = "#2b2118"
pub const red = "#a3241b"

// Returns what stands for each * in the pattern, or none if the text doesn't match.
pub fn read(text: Str, pattern: Str) -> List<Text>? {
  pieces = pattern.split('*').list()
  var rest = try text.strip_prefix(pieces[0]), found = List<Text>()
  for piece in pieces[1..] {
    (before, after) = rest.cut_text(piece)
    found.push(before)
    rest = try after
  }

  if rest == "" { found } else { none }
}

// Returns the words of each <text> element whose tag has `marker` in it.
pub fn texts(markup: Str, marker: Str = "") -> List<Text> {
  markup.lines().filter_map(line => {
    parts = try read(line, "<text *>*</text>")
    if parts[0].contains(marker) { parts[1] } else { none }
  })
}

pub fn groups(page: Str, class: Str) -> List<Text> {
  page.split_text("<g class=\"{class}\"").list()[1..].map(rest => Text(rest.cut_text("</g>").0))
}

// Returns what's left of the page without its groups.
pub fn ungrouped(page: Str) -> Text {
  page.split_text("</g>").list().map(part => part.cut_text("<g ").0).join("")
}

pub fn find_line(page: Str, pattern: Str) -> List<Text> {
  texts(page).filter_map(line => read(line, pattern)).first() else panic("no line is {pattern}")
}

// One element of the picture. Only a <text> has words.
pub data Mark { attributes: Map<Text, Text>, words: Text }

pub fn marks(markup: Str, tag: Str) -> List<Mark> {
  opening = "<{tag} "
  markup.lines().filter_map(line => {
    (inside, after) = (try line.strip_prefix(opening)).cut('>')
    pieces = inside.split('"').list()
    var attributes = Map<Text, Text>()
    for at in 1..pieces.size by 2 {
      attributes[pieces[at - 1].trim().trim_suffix("=")] = pieces[at]
    }

    Mark { attributes, words: (after else "").trim_suffix("</text>") }
  })
}

pub fn Mark.get(self, name: Str) -> Text { @attributes.get(name) else panic("no {name} in {self}") }

pub fn Mark.number(self, name: Str) -> Int { @get(name).to_int() else panic("{name} isn't whole") }

// Returns a <polygon>'s corners.
pub fn Mark.corners(self) -> List<(Int, Int)> {
  @get("points").words().map(point => {
    [x, y] = point.split(',').filter_map(it => it.to_int()) else panic("{point} isn't a point")
    (x, y)
  })
}

// Returns what's written on each of a sheet's blanks for a year, in reading order.
pub fn blanks_in(sheet: Str) -> List<Text> {
  frame = ungrouped(sheet)
  words = marks(frame, "text")
  marks(frame, "line")
    .filter(line => line.number("x2") - line.number("x1") < 50)
    .sorted_by(line => (line.number("y1"), line.number("x1")))
    .map(line => words.filter(it => it.is_centered_on(line)).map(it => it.words).join(" "))
}

fn Mark.is_centered_on(self, line: Mark) -> Bool {
  @number("x") * 2 == line.number("x1") + line.number("x2")
    and 0 < line.number("y1") - @number("y") <= 5
    and @get("text-anchor") == "middle"
}

// Returns the letter of the scrap that a key blames.
pub fn blamed_in(key: Str) -> Text { find_line(key, "The mistake is scrap *.")[0] }

// These two return the false sentence that a key quotes, and the one that it puts in its place.
pub fn mistake_in(key: Str) -> Text { after_label(key, "It says") }
pub fn correction_in(key: Str) -> Text { after_label(key, "It should say") }

fn after_label(page: Str, label: Str) -> Text {
  words = texts(page)
  words[(words.find_where(it => it == label) else panic("the key doesn't say {label}")) + 1]
}
