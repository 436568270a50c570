// Measures every word on the finished pages, with the font's real widths and not the estimates that
// laid them out.
import ./answers
import ./chronicle { Seed, compose }
import ./dealer { Seat }
import ./key
import ./printed { Mark, groups, marks, read, ungrouped }
import ./puzzle { Grade }
import ./sheet

// In thousandths of the type's size, for Times in roman, italic and bold.
table widths(c: Char) -> (Int, Int, Int) {
  'a' or '?'               => (444, 500, 500)
  'b' or 'd' or 'h' or 'n' or 'p' or 'q' or 'u' => (500, 500, 556)
  'c' or 'e'               => (444, 444, 444)
  'f'                      => (333, 278, 333)
  'i' or 'l'               => (278, 278, 278)
  'j' or 't'               => (278, 278, 333)
  'k'                      => (500, 444, 556)
  'm'                      => (778, 722, 833)
  'r'                      => (333, 389, 444)
  's'                      => (389, 389, 389)
  'v' or 'x' or 'y'        => (500, 444, 500)
  'w' or 'N'               => (722, 667, 722)
  'z'                      => (444, 389, 444)
  'A' or 'V' or 'X'        => (722, 611, 722)
  'B'                      => (667, 611, 667)
  'C'                      => (667, 667, 722)
  'D' or 'U'               => (722, 722, 722)
  'E'                      => (611, 611, 667)
  'F' or 'P'               => (556, 611, 611)
  'G' or 'H' or 'O' or 'Q' => (722, 722, 778)
  'I'                      => (333, 333, 389)
  'J'                      => (389, 444, 500)
  'K'                      => (722, 667, 778)
  'L' or 'T' or 'Z'        => (611, 556, 667)
  'M'                      => (889, 833, 944)
  'R'                      => (667, 611, 722)
  'S'                      => (556, 500, 556)
  'W'                      => (944, 833, 1000)
  'Y'                      => (722, 556, 722)
  ' ' or '.' or ','        => (250, 250, 250)
  ':'                      => (278, 333, 333)
  '+'                      => (564, 675, 570)
  '-' or '’'               => (333, 333, 333)
  '—'                      => (1000, 889, 1000)
  '“' or '”'               => (444, 556, 500)
  'g' or 'o' or '0'..='9'  => (500, 500, 500)
  else                     => panic("no width is known for {c}")
}

data Area { name: Text, left: Int, top: Int, right: Int, bottom: Int }

fn Area.meets(self, other: Area) -> Bool {
  @left < other.right and other.left < @right and @top < other.bottom and other.top < @bottom
}

fn Area.is_inside(self, other: Area) -> Bool {
  other.left <= @left and @right <= other.right and other.top <= @top and @bottom <= other.bottom
}

// Times rises 0.69 of its size above the baseline, and drops 0.22 below it.
fn area_of_text(text: Mark) -> Area {
  (x, y, size) = (text.number("x"), text.number("y"), text.number("font-size"))
  (is_italic, is_bold) = (text.get("font-style") == "italic", text.get("font-weight") == "bold")
  thousandths = text.words.char_list().sum(c => {
    (roman, italic, bold) = widths(c)
    if is_bold { bold } else if is_italic { italic } else { roman }
  })

  width = (thousandths * size).ceil_div(1000)
  left = match text.get("text-anchor") {
    "start" => x
    "middle" => x - width / 2
    else => x - width
  }

  Area {
    name: text.words,
    left,
    top: y - (size * 69).ceil_div(100),
    right: left + width,
    bottom: y + (size * 22).ceil_div(100),
  }
}

fn area_of_rectangle(it: Mark) -> Area {
  (left, top) = (it.number("x"), it.number("y"))
  Area {
    name: "a rectangle",
    left,
    top,
    right: left + it.number("width"),
    bottom: top + it.number("height"),
  }
}

fn area_around(name: Str, corners: [(Int, Int)]) -> Area {
  (xs, ys) = (corners.map(corner => corner.0).sorted(), corners.map(corner => corner.1).sorted())
  Area { name, left: xs[0], top: ys[0], right: xs[xs.size - 1], bottom: ys[ys.size - 1] }
}

fn area_of_polygon(it: Mark) -> Area { area_around("a polygon", it.corners()) }

fn text_areas(markup: Str) -> List<Area> { marks(markup, "text").map(text => area_of_text(text)) }

// The rectangles, but for the page's own background.
fn boxes(markup: Str) -> List<Area> {
  marks(markup, "rect").filter(it => it.attributes.has("x")).map(it => area_of_rectangle(it))
}

// A4, less the 6 mm at each edge that a printer may not reach.
const printable = Area { name: "the page", left: 23, top: 23, right: 771, bottom: 1100 }

// Returns what's wrong with areas that should all be inside `frame`, and clear of each other.
fn crowding(areas: [Area], frame: Area) -> List<Text> {
  var found = List<Text>()
  for at, area in areas {
    if not area.is_inside(frame) { found.push("{area.name} runs off {frame.name}") }
    for other in areas[..at] {
      if area.meets(other) { found.push("{area.name} runs into {other.name}") }
    }
  }

  found
}

// Returns the words that are partly in a box and partly out of it.
fn straddlers(markup: Str) -> List<Text> {
  frames = boxes(markup)
  text_areas(markup)
    .filter(it => frames.any(box => it.meets(box) and not it.is_inside(box)))
    .map(it => it.name)
}

// Returns where a scrap's paper lies on the page, once it's tilted.
fn place_of(scrap: Str) -> Area {
  words = read(scrap.lines()[0], ` transform="translate(* *) rotate(* * *)">`)
    else panic("a scrap has no place")
  [left, top, tilt, pivot_x, pivot_y] =
    words.filter_map(word => word.to_float()) else panic("not a number")
  (sin, cos) = (tilt.to_radians().sin(), tilt.to_radians().cos())
  corners = marks(scrap, "polygon")[0].corners().map(((x, y)) => {
    (across, down) = (F64(x) - pivot_x, F64(y) - pivot_y)
    (
      nearest(left + pivot_x + across * cos - down * sin),
      nearest(top + pivot_y + across * sin + down * cos),
    )
  })

  area_around("a scrap", corners)
}

fn nearest(number: F64) -> Int {
  number.round().to_int() else panic("{number} is off any page")
}

// Returns the words on a scrap that its torn edge runs through. They tilt together.
fn torn_words(scrap: Str) -> List<Text> {
  corners = marks(scrap, "polygon")[0].corners()
  edges = List.filled_by(corners.size, at => {
    area_around("an edge", [corners[at], corners[(at + 1) % corners.size]])
  })

  text_areas(scrap).filter(it => edges.any(edge => it.meets(edge))).map(it => "{it.name} is torn")
}

// Returns the words that a filled shape is painted over, since it comes later in the file.
fn hidden_words(markup: Str) -> List<Text> {
  var written = List<Area>(), found = List<Text>()
  for line in markup.lines() {
    written += text_areas(line)
    if line.contains(`fill="none"`) { continue }
    for shape in shapes_in(line) {
      found += written.filter(it => it.meets(shape)).map(it => "{shape.name} hides {it.name}")
    }
  }

  found
}

fn shapes_in(markup: Str) -> List<Area> {
  circles = marks(markup, "circle").map(it => {
    (x, y, radius) = (it.number("cx"), it.number("cy"), it.number("r"))
    area_around("a circle", [(x - radius, y - radius), (x + radius, y + radius)])
  })

  boxes(markup) + marks(markup, "polygon").map(it => area_of_polygon(it)) + circles
}

fn faults_in_sheet(page: Str) -> List<Text> {
  (frame, scraps) = (ungrouped(page), groups(page, "scrap"))
  places = scraps.map(scrap => place_of(scrap))
  crowding(text_areas(frame) + places, printable)
    + crowding(boxes(frame) + places, printable)
    + straddlers(frame)
    + hidden_words(frame)
    + scraps.flat_map(scrap => faults_in_scrap(scrap))
}

fn faults_in_scrap(scrap: Str) -> List<Text> {
  paper = area_of_polygon(marks(scrap, "polygon")[0])
  crowding(text_areas(scrap), paper) + torn_words(scrap) + hidden_words(scrap)
}

fn faults_in_key(page: Str) -> List<Text> {
  shapes = groups(page, "subject").flat_map(row => shapes_in(row))
  crowding(text_areas(page) + shapes, printable) + straddlers(ungrouped(page)) + hidden_words(page)
}

test "no words are hidden, or run into each other or off their scrap, their box or the page" {
  (grade, first) = (each(Grade.all), each(0..5) * 100)
  for seed in first..first + 100 {
    made = compose(seed, grade)
    faults = faults_in_sheet(sheet.draw(made.handout()).xml()) + faults_in_key(key.draw(made).xml())
    expect faults.map(fault => "{made.reference()}: {fault}") == []
  }
}

test "the longest number fits at the foot of both pages" {
  made = compose(Int.max_value(), each(Grade.all))
  expect faults_in_sheet(sheet.draw(made.handout()).xml()) == []
  expect faults_in_key(key.draw(made).xml()) == []
}

test "a year of four digits fits in the first blank, and so do the words about it" {
  made = compose(each(0..20), each(Grade.all))
  expect faults_in_sheet(sheet.draw(made.handout(), 1008).xml()) == []
}

fn is_dark(color: Str) -> Bool {
  if color == "white" or color == "none" { return false }
  [1, 3, 5].sum(at => color[at..at + 2].parse_digits(16) else panic("can't read {color}")) < 384
}

test "words are dark on pale paper, or pale on a dark badge" (seed: Seed, grade: Grade) {
  made = compose(seed, grade)
  for page in [sheet.draw(made.handout()).xml(), key.draw(made).xml()] {
    papers =
      marks(ungrouped(page), "rect") + groups(page, "scrap").flat_map(it => marks(it, "polygon"))
    expect papers.all(it => not is_dark(it.get("fill")))

    badges = marks(page, "circle").filter(it => is_dark(it.get("fill")))
    for text in marks(page, "text") {
      is_on_badge = badges.any(it => {
        it.number("cx") == text.number("x")
          and (it.number("cy") - text.number("y")).abs() < it.number("r")
      })

      expect is_dark(text.get("fill")) != is_on_badge
    }
  }
}

// Returns all that each name could be painted on, whatever its characters and their font.
fn name_areas(page: Str) -> List<Area> {
  marks(page, "text").filter_map(it => {
    [points] = try read(try it.attributes.get("style"), "clip-path: polygon(*) view-box")
      else panic("a clip is one polygon")
    area_around(it.words, points.split(',').map(point => {
      [x, y] = point.words().filter_map(word => word.trim_suffix("px").to_int())
        else panic("{point} isn't a point")
      (x, y)
    }))
  })
}

fn without_names(page: Str) -> Text {
  page.lines().filter(line => not line.contains("clip-path")).join("\n")
}

test "a sheet and a key keep a space clear for the pupil's name" {
  (grade, first) = (each(Grade.all), each(0, Int.max_value() - 99))
  for seed in first..=first + 99 {
    made = compose(seed, grade)
    pupils = sheet.draw(made.handout(), name: "Ada")
    for page in [ungrouped(pupils.text()), Text(key.draw(made, "Ada").text())] {
      [space] = name_areas(page) else panic("a page has one name")
      rest = without_names(page)
      expect space.is_inside(printable)
      expect (text_areas(rest) + boxes(rest)).filter(it => it.meets(space)) == []
    }
  }
}

test "no words on a page of answers run into each other, a name's space or the page's edge" {
  (grade, first) = (each(Grade.all), each(0, 1000, Int.max_value() - 199))
  seats = List.filled_by(200, at => Seat { name: "Ada", made: compose(first + at, grade) })
  for drawn in answers.draw(seats, "class no. {first}") {
    (page, rest) = (drawn.text(), without_names(drawn.text()))
    rules = marks(page, "line").map(it => {
      area_around("a rule", [
        (it.number("x1"), it.number("y1")),
        (it.number("x2"), it.number("y2")),
      ])
    })

    expect name_areas(page).size == 10
    expect crowding(text_areas(rest) + name_areas(page) + rules, printable) == []
  }
}
