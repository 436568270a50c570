// A teacher who holds the key beside the sheet, and checks its words and measures its pictures.
import ./chronicle { Seed, compose }
import ./key
import ./printed { Mark, find_line, groups, marks, red, texts, ungrouped }
import ./pupil { Reading, dates_of, pages, understand, year_zero }
import ./puzzle { Grade }
import ./wording { capitalized }

fn after_label(page: Str, label: Str) -> Text {
  words = texts(page)
  words[(words.find_where(it => it == label) else panic("the key doesn't say {label}")) + 1]
}

test "around its pictures, a key says just this" (seed: Seed, grade: Grade) {
  made = compose(seed, grade)
  page = key.draw(made)
  culprit = made.scraps[made.puzzle.draft.culprit]
  expected: List<Text> = [
    "Key to the One Mistake",
    "Scraps from the Chronicle of {made.realm.name}",
    "The mistake is scrap {culprit.letter}.",
    "It says",
    culprit.sentence,
    "It should say",
    made.correction,
    "The corrected timeline",
    "The mistake was about the years in red.",
    "Only {culprit.letter} is in both chains. Take away any other scrap, and one of them still clashes.",
    "{capitalized(grade.name)} puzzle no. {seed}",
  ]
  expect texts(ungrouped(page)).filter(it => it.to_int() is none) == expected
  expect groups(page, "subject").map(row => texts(row)[0])
    == made.realm.subjects.map(it => capitalized(it.name))
}

// Returns where each year is on the timeline's axis, by counting ticks from its first label.
fn read_axis(page: Str) -> Map<Int, Int> {
  frame = ungrouped(page)
  ticks = marks(frame, "line")
    .filter(it => it.number("x1") == it.number("x2") and it.number("y2") - it.number("y1") <= 5)
    .map(it => it.number("x1"))
    .sorted()
  labels = marks(frame, "text").filter_map(it => (try it.words.to_int(), it.number("x")))
  first = labels[0].0 - (ticks.find(labels[0].1) else panic("a label has no tick"))
  axis = Map.of_pairs(List.filled_by(ticks.size, at => (first + at, ticks[at])))

  expect labels.size >= 2 and labels.all(((year, x)) => axis.get(year) == x)
  spaces = List.filled_by(ticks.size - 1, at => ticks[at + 1] - ticks[at]).sorted()
  expect spaces[0] > 0 and spaces[spaces.size - 1] - spaces[0] <= 1
  axis
}

fn middle_of(numbers: [Int]) -> Int { numbers.sum() / numbers.size }

// Returns where the ends of a row's bar are, or the center of its diamond, and then its height on
// the page.
fn read_shape(row: Str) -> (List<Int>, Int) {
  match (marks(row, "rect"), marks(row, "polygon")) {
    ([bar], []) => {
      x = bar.number("x")
      ([x, x + bar.number("width")], bar.number("y") + bar.number("height") / 2)
    }
    ([], [diamond]) => {
      corners = diamond.corners()
      ([middle_of(corners.map(it => it.0))], middle_of(corners.map(it => it.1)))
    }
    else => panic("a row has one shape")
  }
}

test "each bar and diamond stands over its years on the axis, and beside its words" (
  seed: Seed,
  grade: Grade,
) {
  page = key.draw(compose(seed, grade))
  axis = read_axis(page)
  for row in groups(page, "subject") {
    (ends, y) = read_shape(row)
    words = marks(row, "text")
    years = words[1..]
    expect ends == years.map(year => axis[year.words.to_int() else panic("not a year")])
    expect words.all(it => (it.number("y") - y).abs() <= 5)
    for at, year in years { expect (year.number("x") - ends[at]).abs() <= 10 }
  }
}

fn dates_in(sentence: Str) -> List<Text> {
  understand(sentence).flat_map(it => [it.earlier, it.later]).filter(date => date != year_zero)
}

fn Reading.is_among(self, date: Str, dates: [Text]) -> Bool {
  dates.any(it => @is_same_date(it, date))
}

test "the years in red are just those that the corrected scrap speaks of" (
  seed: Seed,
  grade: Grade,
) {
  (reading, page) = pages(seed, grade)
  corrected = dates_in(after_label(page, "It should say"))
  for row in groups(page, "subject") {
    words = marks(row, "text")
    expect words[1..].map(year => year.get("fill") == red)
      == dates_of(words[0].words).map(date => reading.is_among(date, corrected))
  }
}

// Returns a sentence that places something in a reign, without the ruler's name.
fn without_ruler(sentence: Str) -> Text? {
  if printed.read(sentence, "During the reign of *, *.") is some([_, what]) { return what }
  (try printed.read(sentence, "* during the reign of *."))[0]
}

test "the correction is about the same dates as the mistake, or puts one in another reign" (
  seed: Seed,
  grade: Grade,
) {
  (_, page) = pages(seed, grade)
  (said, meant) = (after_label(page, "It says"), after_label(page, "It should say"))
  if without_ruler(said) is some(what) {
    expect without_ruler(meant) == what
  } else {
    expect Set.of(dates_in(said)) == Set.of(dates_in(meant))
  }
}
