// A pupil who has only the printed pages. It reads their English and solves the puzzle its own
// way, sharing nothing with the program's facts, chains or solver.
import ./chronicle { Seed, compose }
import ./english { Limit, apart, dates_of, ends_of, understand, unlimited, year_zero }
import ./key
import ./printed { black, blamed_in, correction_in, find_line, groups, mistake_in, texts }
import ./puzzle { Grade }
import ./sheet
import ./solver { Deductions, deduce }

pub data Reading {
  rulers: List<Text>,
  scraps: Map<Text, List<Limit>>,  // By letter.
  given: List<Limit>,              // What the sheet says to trust.
  common_sense: List<Limit>,
  experience: List<Limit>,  // What the true scraps of many other sheets have always obeyed.
}

fn read_sheet(page: Str) -> Reading {
  // The sentences are in black, and the asides and sources are paler.
  scraps =
    Map.of(groups(page, "scrap"), it => (texts(it)[0], understand(texts(it, black).join(" "))))

  var given = List<Limit>(), common_sense = List<Limit>(), experience = List<Limit>()
  names = find_line(page, "The rulers were *.")[0].lower_ascii()
  rulers = names.split_text(", then ").map(name => Text(name))
  for at in 1..rulers.size {
    given += apart("{rulers[at - 1]} died", "{rulers[at]} was crowned", 0, 0)
  }

  for limit in given + scraps.values().flat_map(limits => limits) {
    if limit.earlier == year_zero { continue }
    experience += apart("{rulers[0]} was crowned", limit.earlier, 0, unlimited)
    experience += apart(limit.earlier, "{rulers[rulers.size - 1]} died", 0, unlimited)
    for (what, fewest, most) in [("reign", 12, 27), ("voyage", 2, 9), ("building", 6, 20)] {
      (start, end) = ends_of(what, "")
      if limit.earlier.strip_suffix(start) is some(name) {
        common_sense += apart(limit.earlier, name + end, 1, unlimited)
        experience += apart(limit.earlier, name + end, fewest, most)
      }
    }
  }

  Reading { rulers, scraps, given, common_sense, experience }
}

pub fn Reading.believing(self, letters: [Text], has_sense: Bool) -> Deductions? {
  assumed = if has_sense { @given + @common_sense } else { @given }
  deduce(assumed + letters.flat_map(letter => @scraps.get(letter) else panic("no scrap {letter}")))
}

// Whether two clauses name one date, as a death and the next crowning do.
pub fn Reading.is_same_date(self, a: Str, b: Str) -> Bool {
  a == b or @given.has(Limit { earlier: a, later: b, most: 0 })
}

pub fn pages(seed: Seed, grade: Grade) -> (Reading, Text) {
  made = compose(seed, grade)
  (read_sheet(sheet.draw(made.handout()).xml()), key.draw(made).xml())
}

test "the pupil blames the same scrap as the key, and no other" (
  seed: Seed,
  grade: Grade,
  has_sense: Bool,
) {
  (reading, key_page) = pages(seed, grade)
  letters = reading.scraps.keys()
  expect reading.believing(letters, has_sense) is none
  blamed = letters.filter(
    letter => reading.believing(letters.filter(it => it != letter), has_sense) is not none
  )
  expect blamed == [blamed_in(key_page)]
}

test "it takes two scraps to show an easy clash, three for medium and four for hard" (
  seed: Seed,
  grade: Grade,
) {
  (reading, key_page) = pages(seed, grade)
  culprit = blamed_in(key_page)

  // The rest agree, so every clash has the culprit in it.
  letters = reading.scraps.keys()
  expect reading.believing([culprit], true) is not none
  expect letters.any(a => reading.believing([culprit, a], true) is none) == (grade == :easy)
  if grade == :hard {
    for at, a in letters {
      for b in letters[..at] { expect reading.believing([culprit, a, b], true) is not none }
    }
  }
}

test "by itself, the false scrap fits all that the pupil has learned about kingdoms" {
  grade = each(Grade.all)
  for seed in 0..250 {
    (reading, key_page) = pages(seed, grade)
    culprit = blamed_in(key_page)
    expect deduce(reading.given + reading.experience + reading.scraps[culprit]) is not none
  }
}

// Returns the letters of each two scraps that compare the same two dates.
fn Reading.rivals(self) -> List<(Text, Text)> {
  var found = List<(Text, Text)>()
  for a, ours in @scraps {
    for b, theirs in @scraps {
      if a >= b { continue }
      is_rival = ours.any(x => {
        theirs.any(y => @is_same_date(x.earlier, y.earlier) and @is_same_date(x.later, y.later))
      })

      if is_rival { found.push((a, b)) }
    }
  }

  found
}

test "two scraps on an easy sheet compare the same two dates, and none do on a harder one" {
  (grade, first) = (each(Grade.all), each(0..5) * 100)
  for seed in first..first + 100 {
    made = compose(seed, grade)
    rivals = read_sheet(sheet.draw(made.handout()).xml()).rivals()
    if grade == :easy {
      expect rivals.size == 1
    } else {
      expect rivals.map(((a, b)) => "{made.reference()}: {a} and {b}") == []
    }
  }
}

test "the true scraps give every year in the key, and agree with its correction" (
  seed: Seed,
  grade: Grade,
) {
  (reading, key_page) = pages(seed, grade)
  culprit = blamed_in(key_page)
  rest = reading.scraps.keys().filter(letter => letter != culprit)
  known = reading.believing(rest, false) else panic("the rest clash")

  for row in groups(key_page, "subject") {
    words = texts(row)
    expect dates_of(words[0]).map(date => known.year(date)) == words[1..].map(year => year.to_int())
  }

  expect understand(mistake_in(key_page)) == reading.scraps.get(culprit)
  for limit in understand(correction_in(key_page)) {
    (some(from), some(to)) =
      (known.year(limit.earlier), known.year(limit.later)) else panic("a year is open")
    expect to - from <= limit.most
  }
}
