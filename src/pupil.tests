// A pupil who has only the printed pages. It reads their English and solves the puzzle its own
// way, sharing nothing with the program's facts, chains or solver.
import ./chronicle { Seed, compose }
import ./key
import ./printed {
  black, blamed_in, blanks_in, correction_in, find_line, groups, mistake_in, read, texts,
}
import ./puzzle { Grade }
import ./sheet
import ./start

// Says that `later` is at most `most` years after `earlier`. A date is named by its clause.
pub data Limit { earlier: Text, later: Text, most: Int }

pub const year_zero = "year zero"
pub const unlimited = 1_000_000

fn apart(earlier: Str, later: Str, least: Int, most: Int) -> List<Limit> {
  [Limit { earlier, later, most }, Limit { earlier: later, later: earlier, most: -least }]
}

fn number(words: Str) -> Int {
  if words.to_int() is some(digits) { return digits }
  small = "zero one two three four five six seven eight nine ten eleven twelve thirteen fourteen fifteen sixteen seventeen eighteen nineteen"
  words.split('-').list().sum(word => match word {
    "twenty" => 20
    "thirty" => 30
    else => small.words().list().find(word) else panic("can't read the number {word}")
  })
}

fn ends_of(what: Str, name: Str) -> (Text, Text) {
  match what {
    "reign" => ("{name} was crowned", "{name} died")
    "voyage" => ("{name} set sail", "{name} came home")
    "building" => ("{name} was begun", "{name} was finished")
    else => panic("can't read {what}")
  }
}

fn lasted(what: Str, name: Str, years: Str) -> List<Limit> {
  (start, end) = ends_of(what, name)
  apart(start, end, number(years), number(years))
}

fn within(it: Str, what: Str, name: Str) -> List<Limit> {
  (start, end) = ends_of(what, name)
  apart(start, it, 0, unlimited) + apart(it, end, 0, unlimited)
}

pub fn understand(sentence: Str) -> List<Limit> {
  s = sentence.lower_ascii().replace("one year ", "one years ").replace("one year.", "one years.")
  if read(s, "in the year *, *.") is some([y, a]) {
    return apart(year_zero, a, number(y), number(y))
  }

  if read(s, "* in the year *.") is some([a, y]) {
    return apart(year_zero, a, number(y), number(y))
  }

  if read(s, "in the same year that *, *.") is some([a, b]) { return apart(a, b, 0, 0) }
  if read(s, "* in the same year that *.") is some([a, b]) { return apart(a, b, 0, 0) }
  if read(s, "during the * of *, *.") is some([what, name, a]) { return within(a, what, name) }
  if read(s, "* during the * of *.") is some([a, what, name]) { return within(a, what, name) }
  if read(s, "the * of * lasted * years.") is some([what, name, n]) { return lasted(what, name, n) }
  if read(s, "* reigned for * years.") is some([name, n]) { return lasted("reign", name, n) }
  if read(s, "* was at sea for * years.") is some([name, n]) { return lasted("voyage", name, n) }
  if read(s, "* took * years to build.") is some([name, n]) { return lasted("building", name, n) }
  if read(s, "the masons worked on * for * years.") is some([name, n]) {
    return lasted("building", name, n)
  }

  if read(s, "* before *, but by * years at most.") is some([a, b, n]) {
    return apart(a, b, 1, number(n))
  }

  if read(s, "* after *, but by * years at most.") is some([b, a, n]) {
    return apart(a, b, 1, number(n))
  }

  if read(s, "at least * years after *, *.") is some([n, a, b]) {
    return apart(a, b, number(n), unlimited)
  }

  if read(s, "* at least * years before *.") is some([a, n, b]) {
    return apart(a, b, number(n), unlimited)
  }

  if read(s, "* years after *, *.") is some([n, a, b]) { return apart(a, b, number(n), number(n)) }
  if read(s, "* years before *.") is some([start, b]) and start.cut_last(' ') is (a, some(n)) {
    return apart(a, b, number(n), number(n))
  }

  if read(s, "* before *.") is some([a, b]) { return apart(a, b, 1, unlimited) }
  if read(s, "* after *.") is some([b, a]) { return apart(a, b, 1, unlimited) }
  panic("can't read {sentence}")
}

// The most years that there can be from each date to each other one.
data Deductions { dates: List<Text>, most: List<List<Int>> }

// This is the Floyd-Warshall algorithm. It returns none if a date has to come before itself.
fn deduce(limits: [Limit]) -> Deductions? {
  dates = Set.of(limits.map(limit => limit.earlier)).keys()
  var most = List.filled(dates.size, List.filled(dates.size, unlimited))
  for limit in limits {
    edit cell = most[position(dates, limit.earlier)][position(dates, limit.later)]
    cell = min(cell, limit.most)
  }

  for via in 0..dates.size {
    for a in 0..dates.size {
      for b in 0..dates.size { most[a][b] = min(most[a][b], most[a][via] + most[via][b]) }
      if most[a][a] < 0 { return none }
    }
  }

  Deductions { dates, most }
}

fn position(dates: [Text], date: Str) -> Int {
  dates.find_where(it => it == date) else panic("no scrap says when {date}")
}

// Returns the year of a date, if only one is possible.
fn Deductions.year(self, date: Str) -> Int? {
  (zero, at) = (position(@dates, year_zero), position(@dates, date))
  if @most[zero][at] == -@most[at][zero] { @most[zero][at] } else { none }
}

pub data Reading {
  rulers: List<Text>,
  scraps: Map<Text, List<Limit>>,  // By letter.
  given: List<Limit>,              // What the sheet says to trust.
  common_sense: List<Limit>,
  experience: List<Limit>,  // What the true scraps of many other sheets have always obeyed.
}

fn read_sheet(page: Str) -> Reading {
  // The sentences are in black, and the asides and sources are paler.
  scraps =
    Map.of(groups(page, "scrap"), it => (texts(it)[0], understand(texts(it, black).join(" "))))

  var given = List<Limit>(), common_sense = List<Limit>(), experience = List<Limit>()
  names = find_line(page, "The rulers were *.")[0].lower_ascii()
  rulers = names.split_text(", then ").map(name => Text(name))
  for at in 1..rulers.size {
    given += apart("{rulers[at - 1]} died", "{rulers[at]} was crowned", 0, 0)
  }

  for limit in given + scraps.values().flat_map(limits => limits) {
    if limit.earlier == year_zero { continue }
    experience += apart("{rulers[0]} was crowned", limit.earlier, 0, unlimited)
    experience += apart(limit.earlier, "{rulers[rulers.size - 1]} died", 0, unlimited)
    for (what, fewest, most) in [("reign", 12, 27), ("voyage", 2, 9), ("building", 6, 20)] {
      (start, end) = ends_of(what, "")
      if limit.earlier.strip_suffix(start) is some(name) {
        common_sense += apart(limit.earlier, name + end, 1, unlimited)
        experience += apart(limit.earlier, name + end, fewest, most)
      }
    }
  }

  Reading { rulers, scraps, given, common_sense, experience }
}

fn Reading.believing(self, letters: [Text], has_sense: Bool) -> Deductions? {
  assumed = if has_sense { @given + @common_sense } else { @given }
  deduce(assumed + letters.flat_map(letter => @scraps.get(letter) else panic("no scrap {letter}")))
}

// Whether two clauses name one date, as a death and the next crowning do.
pub fn Reading.is_same_date(self, a: Str, b: Str) -> Bool {
  a == b or @given.has(Limit { earlier: a, later: b, most: 0 })
}

pub fn pages(seed: Seed, grade: Grade) -> (Reading, Text) {
  made = compose(seed, grade)
  (read_sheet(sheet.draw(made.handout()).xml()), key.draw(made).xml())
}

test "the pupil blames the same scrap as the key, and no other" (
  seed: Seed,
  grade: Grade,
  has_sense: Bool,
) {
  (reading, key_page) = pages(seed, grade)
  letters = reading.scraps.keys()
  expect reading.believing(letters, has_sense) is none
  blamed = letters.filter(
    letter => reading.believing(letters.filter(it => it != letter), has_sense) is not none
  )
  expect blamed == [blamed_in(key_page)]
}

test "it takes two scraps to show an easy clash, three for medium and four for hard" (
  seed: Seed,
  grade: Grade,
) {
  (reading, key_page) = pages(seed, grade)
  culprit = blamed_in(key_page)

  // The rest agree, so every clash has the culprit in it.
  letters = reading.scraps.keys()
  expect reading.believing([culprit], true) is not none
  expect letters.any(a => reading.believing([culprit, a], true) is none) == (grade == :easy)
  if grade == :hard {
    for at, a in letters {
      for b in letters[..at] { expect reading.believing([culprit, a, b], true) is not none }
    }
  }
}

test "by itself, the false scrap fits all that the pupil has learned about kingdoms" {
  grade = each(Grade.all)
  for seed in 0..250 {
    (reading, key_page) = pages(seed, grade)
    culprit = blamed_in(key_page)
    expect deduce(reading.given + reading.experience + reading.scraps[culprit]) is not none
  }
}

// Returns the letters of each two scraps that compare the same two dates.
fn Reading.rivals(self) -> List<(Text, Text)> {
  var found = List<(Text, Text)>()
  for a, ours in @scraps {
    for b, theirs in @scraps {
      if a >= b { continue }
      is_rival = ours.any(x => {
        theirs.any(y => @is_same_date(x.earlier, y.earlier) and @is_same_date(x.later, y.later))
      })

      if is_rival { found.push((a, b)) }
    }
  }

  found
}

test "two scraps on an easy sheet compare the same two dates, and none do on a harder one" {
  (grade, first) = (each(Grade.all), each(0..5) * 100)
  for seed in first..first + 100 {
    made = compose(seed, grade)
    rivals = read_sheet(sheet.draw(made.handout()).xml()).rivals()
    if grade == :easy {
      expect rivals.size == 1
    } else {
      expect rivals.map(((a, b)) => "{made.reference()}: {a} and {b}") == []
    }
  }
}

// Whether one scrap puts something during a reign, and the other hints that it's the wrong reign.
fn Reading.is_ruler_hint(self, ours: [Limit], theirs: [Limit]) -> Bool {
  thing = ours[0].later
  at = @rulers.find_where(ruler => ours == within(thing, "reign", ruler)) else return false
  (a, b) = (theirs[0].earlier, theirs[0].later)
  if theirs == apart(a, b, 1, unlimited) {
    if a == thing and @rulers[at + 1..].any(it => @is_same_date(b, "{it} died")) { return true }
    if b == thing and @rulers[..at].any(it => @is_same_date(a, "{it} was crowned")) { return true }
  }

  deduce(@given + @experience + ours + theirs) is none
}

pub fn sees_ruler_hint(seed: Seed, grade: Grade) -> Bool {
  if grade == :easy { return false }
  (reading, _) = pages(seed, grade)
  scraps = reading.scraps.values()
  scraps.any(ours => scraps.any(theirs => reading.is_ruler_hint(ours, theirs)))
}

const events: Map<Text, Text> = Map.of_pairs([
  ("the flood", "the great flood came"),
  ("the comet", "the comet was seen"),
  ("the fire", "the granaries burned"),
  ("the plague", "the plague broke out"),
  ("the frost", "the sea froze"),
  ("the quake", "the earth shook"),
  ("the revolt", "the bakers rebelled"),
  ("the whale", "the whale was stranded"),
])

// Returns the dates of a subject that's named as on the key's timeline.
pub fn dates_of(title: Str) -> List<Text> {
  name = title.lower_ascii()
  if events.get(name) is some(event) { return [event] }
  what = if name.starts_with("the ") {
    "voyage"
  } else if name.starts_with("king ") or name.starts_with("queen ") {
    "reign"
  } else {
    "building"
  }

  (start, end) = ends_of(what, name)
  [start, end]
}

test "the true scraps give every year in the key, and agree with its correction" (
  seed: Seed,
  grade: Grade,
) {
  (reading, key_page) = pages(seed, grade)
  culprit = blamed_in(key_page)
  rest = reading.scraps.keys().filter(letter => letter != culprit)
  known = reading.believing(rest, false) else panic("the rest clash")

  for row in groups(key_page, "subject") {
    words = texts(row)
    expect dates_of(words[0]).map(date => known.year(date)) == words[1..].map(year => year.to_int())
  }

  expect understand(mistake_in(key_page)) == reading.scraps.get(culprit)
  for limit in understand(correction_in(key_page)) {
    (some(from), some(to)) =
      (known.year(limit.earlier), known.year(limit.later)) else panic("a year is open")
    expect to - from <= limit.most
  }
}

test "each chain in the key clashes, and only the culprit is in both" (seed: Seed, grade: Grade) {
  (reading, key_page) = pages(seed, grade)
  chains = groups(key_page, "chain").map(chain => {
    Set.of(
      texts(chain)[0]
          .cut_text("scraps ").1
          .map(it => it.split_text(", ").map(letter => Text(letter)))
        else []
    )
  })

  for chain in chains { expect reading.believing(chain.keys(), false) is none }
  expect chains[0].intersection(chains[1]).keys() == [blamed_in(key_page)]
}

test "each line of a chain follows from the line above and the scrap that it quotes" (
  seed: Seed,
  grade: Grade,
) {
  (reading, key_page) = pages(seed, grade)
  for chain in groups(key_page, "chain") {
    lines = texts(chain)
    var premise = List<Limit>(), checked = 0
    for at, line in lines {
      [word, what, when] = read(line.lower_ascii(), "* * in *.") else continue
      if word != "so" and word != "suppose" { continue }
      date = what.cut_text(" and ").0
      (digits, later) = when.cut_text(" or later")
      year = number(digits)

      if word == "so" {
        quoted = understand(lines[at - 1])
        expect quoted == reading.scraps.get(lines[at - 2])
        if lines[at - 1].contains("n the year") { premise.clear() }
        known = deduce(reading.given + premise + quoted) else panic("one step can't clash")
        expect known.most[position(known.dates, date)][position(known.dates, year_zero)] == -year
        if later is none { expect known.year(date) == year }
        checked += 1
      }

      premise = apart(year_zero, date, year, if later is none { year } else { unlimited })
    }

    expect checked >= 2
  }
}

// Whether up to `count` of the scraps are enough to contradict what's assumed.
fn can_expose(assumed: [Limit], scraps: [List<Limit>], count: Int) -> Bool {
  if deduce(assumed) is none { return true }
  if count == 0 { return false }
  for at, scrap in scraps {
    if can_expose(assumed + scrap, scraps[at + 1..], count - 1) { return true }
  }

  false
}

fn Reading.is_spoiled_by(self, trusted: [Limit], culprit: Str, grade: Grade) -> Bool {
  assumed = @given + trusted + @scraps[culprit]
  other_scraps = match grade {
    :easy => 0
    :medium => 1
    :hard => 2
  }

  deduce(assumed + @experience) is none
    or can_expose(assumed + @common_sense, @scraps.values(), other_scraps)
}

// Whether a scrap gives a calendar year, `earliest` or later, to something other than a ruler.
fn Reading.has_year_from(self, earliest: Int) -> Bool {
  @scraps.values().flat_map(limits => limits).any(limit => {
    limit.earlier == year_zero
      and limit.most >= earliest
      and not @rulers.any(ruler => limit.later.starts_with(ruler))
  })
}

// Returns the key's year for the first blank, unless it would spoil the puzzle.
fn safe_start(seed: Seed, grade: Grade) -> Text? {
  (reading, key_page) = pages(seed, grade)
  culprit = blamed_in(key_page)
  first_row = texts(groups(key_page, "subject")[0])
  year = number(first_row[1])
  if grade == :easy and reading.has_year_from(year + 49) { return none }
  trusted = apart(year_zero, dates_of(first_row[0])[0], year, year)
  if reading.is_spoiled_by(trusted, culprit, grade) { none } else { first_row[1] }
}

pub fn finds_weak(seed: Seed, grade: Grade) -> Bool {
  sees_ruler_hint(seed, grade) or safe_start(seed, grade) is none
}

fn check_start(seed: Seed, grade: Grade) {
  made = compose(seed, grade)
  blanks = blanks_in(sheet.draw(made.handout(), start.choose(made)).xml())
  expect blanks[0] == (safe_start(seed, grade) else "")
  expect blanks[1..].all(blank => blank == "")
}

test "the key's year is in the first blank unless it would spoil the puzzle, and never in another" (
  seed: Seed,
  grade: Grade,
) {
  check_start(seed, grade)
}

test "that's so of the first 200 sheets of each grade" {
  (grade, first) = (each(Grade.all), each(0..4) * 50)
  for seed in first..first + 50 { check_start(seed, grade) }
}

// Years that are far from the start are rare, so this looks through many sheets for them.
test "that's so of easy sheets that give any year well after the first crowning" {
  first = each(0..6) * 1000
  for seed in first..first + 1000 {
    made = compose(seed, :easy)
    if made.facts().any(fact => fact is :dated(_, year) and year >= made.truth()[1] + 47) {
      check_start(seed, :easy)
    }
  }
}

test "the first blank would spoil a sheet that has no start" {
  check_start(5712, :easy)
  for seed in [102, 672, 944] { check_start(seed, :hard) }
}
