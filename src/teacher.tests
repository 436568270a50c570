// A teacher who holds the key beside the sheet, and checks its words and measures its pictures.
import ./chronicle { Seed, compose }
import ./english { Limit, apart, dates_of, understand, unlimited, year_zero }
import ./key
import ./printed {
  Mark, blamed_in, correction_in, groups, marks, mistake_in, read, red, texts, ungrouped,
}
import ./pupil { Reading, pages }
import ./puzzle { Grade }
import ./solver { deduce }
import ./wording { capitalized }

test "around its pictures, a key says just this" (seed: Seed, grade: Grade) {
  made = compose(seed, grade)
  page = key.draw(made).xml()
  culprit = made.scraps[made.culprit()]
  expected: List<Text> = [
    "Key to the One Mistake",
    "Scraps from the Chronicle of {made.realm.name}",
    "The mistake is scrap {culprit.letter}.",
    "It says",
    culprit.sentence,
    "It should say",
    made.correction,
    "The corrected timeline",
    "The mistake was about the years in red.",
    "Only {culprit.letter} is in both chains. Take away any other scrap, and one of them still clashes.",
    "{capitalized(grade.name)} puzzle no. {seed}",
  ]
  expect texts(ungrouped(page)).filter(it => it.to_int() is none) == expected
  expect groups(page, "subject").map(row => texts(row)[0])
    == made.realm.subjects.map(it => capitalized(it.name))
}

// Returns where each year is on the timeline's axis, by counting ticks from its first label.
fn read_axis(page: Str) -> Map<Int, Int> {
  frame = ungrouped(page)
  ticks = marks(frame, "line")
    .filter(it => it.number("x1") == it.number("x2") and it.number("y2") - it.number("y1") <= 5)
    .map(it => it.number("x1"))
    .sorted()
  labels = marks(frame, "text").filter_map(it => (try it.words.to_int(), it.number("x")))
  first = labels[0].0 - (ticks.find(labels[0].1) else panic("a label has no tick"))
  axis = Map.of_pairs(List.filled_by(ticks.size, at => (first + at, ticks[at])))

  expect labels.size >= 2 and labels.all(((year, x)) => axis.get(year) == x)
  spaces = List.filled_by(ticks.size - 1, at => ticks[at + 1] - ticks[at]).sorted()
  expect spaces[0] > 0 and spaces[spaces.size - 1] - spaces[0] <= 1
  axis
}

test "the timeline's grid lines stand on its labeled years" (seed: Seed, grade: Grade) {
  frame = ungrouped(key.draw(compose(seed, grade)).xml())
  grid = marks(frame, "line").filter(it => it.number("y2") - it.number("y1") > 5)
  labels = marks(frame, "text").filter(it => it.words.to_int() is not none)
  expect grid.map(it => (it.number("x1"), it.number("x2")))
    == labels.map(it => (it.number("x"), it.number("x")))
}

fn middle_of(numbers: [Int]) -> Int { numbers.sum() / numbers.size }

// Returns where the ends of a row's bar are, or the center of its diamond, and then its height on
// the page.
fn read_shape(row: Str) -> (List<Int>, Int) {
  match (marks(row, "rect"), marks(row, "polygon")) {
    ([bar], []) => {
      x = bar.number("x")
      ([x, x + bar.number("width")], bar.number("y") + bar.number("height") / 2)
    }
    ([], [diamond]) => {
      corners = diamond.corners()
      ([middle_of(corners.map(it => it.0))], middle_of(corners.map(it => it.1)))
    }
    else => panic("a row has one shape")
  }
}

test "each bar and diamond stands over its years on the axis, and beside its words" (
  seed: Seed,
  grade: Grade,
) {
  page = key.draw(compose(seed, grade)).xml()
  axis = read_axis(page)
  for row in groups(page, "subject") {
    (ends, y) = read_shape(row)
    words = marks(row, "text")
    years = words[1..]
    expect ends == years.map(year => axis[year.words.to_int() else panic("not a year")])
    expect words.all(it => (it.number("y") - y).abs() <= 5)
    for at, year in years { expect (year.number("x") - ends[at]).abs() <= 10 }
  }
}

fn dates_in(sentence: Str) -> List<Text> {
  understand(sentence).flat_map(it => [it.earlier, it.later]).filter(date => date != year_zero)
}

fn Reading.is_among(self, date: Str, dates: [Text]) -> Bool {
  dates.any(it => @is_same_date(it, date))
}

test "the years in red are just those that the corrected scrap speaks of" (
  seed: Seed,
  grade: Grade,
) {
  (reading, page) = pages(seed, grade)
  corrected = dates_in(correction_in(page))
  for row in groups(page, "subject") {
    words = marks(row, "text")
    expect words[1..].map(year => year.get("fill") == red)
      == dates_of(words[0].words).map(date => reading.is_among(date, corrected))
  }
}

// Returns a sentence that places something in a reign, without the ruler's name.
fn without_ruler(sentence: Str) -> Text? {
  if read(sentence, "During the reign of *, *.") is some([_, what]) { return what }
  (try read(sentence, "* during the reign of *."))[0]
}

test "the correction is about the same dates as the mistake, or puts one in another reign" (
  seed: Seed,
  grade: Grade,
) {
  (_, page) = pages(seed, grade)
  (said, meant) = (mistake_in(page), correction_in(page))
  if without_ruler(said) is some(what) {
    expect without_ruler(meant) == what
  } else {
    expect Set.of(dates_in(said)) == Set.of(dates_in(meant))
  }
}

// A year as the key writes it, in "412" or "412 or later".
data Year { number: Int, is_limit: Bool }

fn read_year(words: Str) -> Year {
  (digits, rest) = words.cut_text(" or later")
  Year { number: digits.to_int() else panic("{words} isn't a year"), is_limit: rest == "" }
}

// One row of a chain. A year that's only supposed has no letter.
data Row {
  letter: Text?,
  quotation: Text,
  dates: List<Text>,
  year: Year,
  deduction: Mark,
  label: Mark,
}

data PrintedChain { markup: Text, heading: Text, measure: Text, conclusion: Text, rows: List<Row> }

fn read_chain(markup: Str) -> PrintedChain {
  words = marks(markup, "text")
  var rows = List<Row>(), at = 3
  while at < words.size {
    letter: Text? = if words[at].words.size == 1 { words[at].words } else { none }
    if letter is not none { at += 1 }
    (quotation, deduction, label) = (words[at].words, words[at + 1], words[at + 2])
    pattern = if letter is none { "suppose * in *." } else { "so * in *." }
    some([what, when]) = read(deduction.words.lower_ascii(), pattern) else panic("can't read a row")
    dates = what.split_text(" and ").map(it => Text(it))
    rows.push(Row { letter, quotation, dates, year: read_year(when), deduction, label })
    at += 3
  }

  PrintedChain {
    markup,
    heading: words[0].words,
    measure: words[1].words,
    conclusion: words[2].words,
    rows,
  }
}

fn chains_in(page: Str) -> List<PrintedChain> { groups(page, "chain").map(it => read_chain(it)) }

fn PrintedChain.clashing_years(self) -> (Year, Year) {
  some([early, late]) = read(@conclusion, "That cannot have happened both in * and in *.")
    else panic("can't read {@conclusion}")
  (read_year(early), read_year(late))
}

fn PrintedChain.letters(self) -> Set<Text> {
  listed = @heading.cut_text("scraps ").1 else panic("can't read {@heading}")
  Set.of(listed.split_text(", ").map(letter => Text(letter)))
}

test "a key has two chains that clash, and only the culprit is in both" (seed: Seed, grade: Grade) {
  (reading, page) = pages(seed, grade)
  [first, second] = chains_in(page).map(chain => chain.letters()) else panic("a key has two chains")
  for letters in [first, second] { expect reading.believing(letters.keys(), false) is none }
  expect first.intersection(second).keys() == [blamed_in(page)]
}

test "each row of a chain follows from the row above and the scrap that it quotes" (
  seed: Seed,
  grade: Grade,
) {
  (reading, page) = pages(seed, grade)
  for chain in chains_in(page) {
    expect chain.rows.count(row => row.letter is not none) >= 2
    var premise = List<Limit>()
    for row in chain.rows {
      (date, year, is_limit) = (row.dates[0], row.year.number, row.year.is_limit)
      if row.letter is some(letter) {
        quoted = understand(row.quotation)
        expect quoted == reading.scraps.get(letter)
        if row.quotation.contains("n the year") { premise.clear() }
        known = deduce(reading.given + premise + quoted) else panic("one step can't clash")
        expect known.earliest(date) == year
        if not is_limit { expect known.year(date) == year }
      }

      premise = apart(year_zero, date, year, if is_limit { unlimited } else { year })
    }
  }
}

test "a chain's heading lists the scraps in its rows, and only the mistake is in red" (
  seed: Seed,
  grade: Grade,
) {
  (_, page) = pages(seed, grade)
  culprit = blamed_in(page)
  for at, chain in chains_in(page) {
    letters = Set.of(chain.rows.filter_map(row => row.letter)).keys()
    expect chain.heading == "Chain {at + 1}: scraps {letters.join(", ")}"
    for row in chain.rows {
      expect (row.deduction.get("fill") == red) == (row.letter == culprit)
      expect (row.label.get("fill") == red) == (row.letter == culprit)
    }

    badges = marks(chain.markup, "circle").filter(it => it.number("r") > 3)
    expect badges.map(it => it.get("fill") == red)
      == chain.rows.filter_map(row => row.letter).map(letter => letter == culprit)
  }
}

test "a chain supposes a year only if none of its scraps gives one" (seed: Seed, grade: Grade) {
  (_, page) = pages(seed, grade)
  for chain in chains_in(page) {
    has_year = chain.rows.any(row => row.quotation.contains("n the year "))
    expect (chain.rows[0].letter is none) == not has_year
    expect (chain.rows[0].quotation == "Any year will do for a start.") == not has_year
    expect chain.rows[1..].all(row => row.letter is not none)
  }
}

test "a row gives every name of its date, and no other" (seed: Seed, grade: Grade) {
  (reading, page) = pages(seed, grade)
  all_dates = groups(page, "subject").flat_map(row => dates_of(texts(row)[0]))
  for row in chains_in(page).flat_map(chain => chain.rows) {
    expect row.dates == all_dates.filter(date => reading.is_same_date(date, row.dates[0]))
  }
}

test "a chain ends with the two years that its rows gave the last date" (seed: Seed, grade: Grade) {
  (_, page) = pages(seed, grade)
  for chain in chains_in(page) {
    (early, late) = chain.clashing_years()
    last = chain.rows[chain.rows.size - 1]
    given = chain.rows.filter(row => row.dates == last.dates).map(row => row.year)
    expect given.sorted_by(year => year.number) == [early, late]
    expect early.number < late.number and not early.is_limit

    gap = late.number - early.number
    years = if gap == 1 { "1 year" } else { "{gap} years" }
    expect chain.measure == if late.is_limit { "{years} or more" } else { years }
  }
}

fn PrintedChain.dots(self) -> List<Mark> {
  marks(@markup, "circle").filter(it => it.number("r") == 3)
}

test "a chain's picture has each row's year to scale, and shades the years that clash" (
  seed: Seed,
  grade: Grade,
) {
  (_, page) = pages(seed, grade)
  for chain in chains_in(page) {
    dots = chain.dots()
    expect dots.size == chain.rows.size
    places =
      List.filled_by(dots.size, at => (chain.rows[at].year.number, dots[at].number("cx"))).sorted()
    ((first, left), (last, right)) = (places[0], places[places.size - 1])
    expect left < right

    for at, row in chain.rows {
      (year, x, y) = (row.year, dots[at].number("cx"), dots[at].number("cy"))
      expect (x - left - (year.number - first) * (right - left) / (last - first)).abs() <= 1
      expect row.label.words == if year.is_limit { "{year.number}+" } else { "{year.number}" }
      expect (dots[at].get("fill") == "white") == year.is_limit
      expect (row.label.number("x") - x).abs() <= 10 and (row.label.number("y") - y).abs() <= 5
      expect (row.deduction.number("y") - y).abs() <= 10
    }

    (early, late) = chain.clashing_years()
    [band] = marks(chain.markup, "rect") else panic("a chain has one band")
    expect places.has((early.number, band.number("x")))
    expect places.has((late.number, band.number("x") + band.number("width")))
  }
}

test "an arrow leads to each row that counts on from the one above" (seed: Seed, grade: Grade) {
  (_, page) = pages(seed, grade)
  for chain in chains_in(page) {
    dots = chain.dots().map(dot => (dot.number("cx"), dot.number("cy")))
    var expected = List<(Int, Int, Int, Int)>()
    for at in 1..dots.size {
      if chain.rows[at].quotation.contains("n the year ") { continue }
      ((from_x, from_y), (x, y)) = (dots[at - 1], dots[at])
      expected += [(from_x, from_y + 3, from_x, y), (from_x, y, x, y)]
    }

    // The first line rules the chain off from what's above it.
    drawn = marks(chain.markup, "line")[1..]
    expect drawn.map(it => (it.number("x1"), it.number("y1"), it.number("x2"), it.number("y2")))
      == expected

    for head in marks(chain.markup, "polygon") {
      [(tip, y), (base, _), _] = head.corners() else panic("an arrowhead has three corners")
      at = dots.find_where(dot => dot.1 == y) else panic("an arrowhead is on no row")
      expect [dots[at - 1].0, base, tip, dots[at].0].is_sorted()
        or [dots[at].0, tip, base, dots[at - 1].0].is_sorted()
    }
  }
}
