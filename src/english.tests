// Reads a scrap's English as limits on dates. It shares nothing with the program's facts or
// wording.
import ./printed { read }

// Says that `later` is at most `most` years after `earlier`. A date is named by its clause.
pub data Limit { earlier: Text, later: Text, most: Int }

pub const year_zero = "year zero"
pub const unlimited = 1_000_000

pub fn apart(earlier: Str, later: Str, least: Int, most: Int) -> List<Limit> {
  [Limit { earlier, later, most }, Limit { earlier: later, later: earlier, most: -least }]
}

fn number(words: Str) -> Int {
  if words.to_int() is some(digits) { return digits }
  small = "zero one two three four five six seven eight nine ten eleven twelve thirteen fourteen fifteen sixteen seventeen eighteen nineteen"
  words.split('-').list().sum(word => match word {
    "twenty" => 20
    "thirty" => 30
    else => small.words().list().find(word) else panic("can't read the number {word}")
  })
}

pub fn ends_of(what: Str, name: Str) -> (Text, Text) {
  match what {
    "reign" => ("{name} was crowned", "{name} died")
    "voyage" => ("{name} set sail", "{name} came home")
    "building" => ("{name} was begun", "{name} was finished")
    else => panic("can't read {what}")
  }
}

fn lasted(what: Str, name: Str, years: Str) -> List<Limit> {
  (start, end) = ends_of(what, name)
  apart(start, end, number(years), number(years))
}

pub fn within(it: Str, what: Str, name: Str) -> List<Limit> {
  (start, end) = ends_of(what, name)
  apart(start, it, 0, unlimited) + apart(it, end, 0, unlimited)
}

pub fn understand(sentence: Str) -> List<Limit> {
  s = sentence.lower_ascii().replace("one year ", "one years ").replace("one year.", "one years.")
  if read(s, "in the year *, *.") is some([y, a]) {
    return apart(year_zero, a, number(y), number(y))
  }

  if read(s, "* in the year *.") is some([a, y]) {
    return apart(year_zero, a, number(y), number(y))
  }

  if read(s, "in the same year that *, *.") is some([a, b]) { return apart(a, b, 0, 0) }
  if read(s, "* in the same year that *.") is some([a, b]) { return apart(a, b, 0, 0) }
  if read(s, "during the * of *, *.") is some([what, name, a]) { return within(a, what, name) }
  if read(s, "* during the * of *.") is some([a, what, name]) { return within(a, what, name) }
  if read(s, "the * of * lasted * years.") is some([what, name, n]) { return lasted(what, name, n) }
  if read(s, "* reigned for * years.") is some([name, n]) { return lasted("reign", name, n) }
  if read(s, "* was at sea for * years.") is some([name, n]) { return lasted("voyage", name, n) }
  if read(s, "* took * years to build.") is some([name, n]) { return lasted("building", name, n) }
  if read(s, "the masons worked on * for * years.") is some([name, n]) {
    return lasted("building", name, n)
  }

  if read(s, "* before *, but by * years at most.") is some([a, b, n]) {
    return apart(a, b, 1, number(n))
  }

  if read(s, "* after *, but by * years at most.") is some([b, a, n]) {
    return apart(a, b, 1, number(n))
  }

  if read(s, "at least * years after *, *.") is some([n, a, b]) {
    return apart(a, b, number(n), unlimited)
  }

  if read(s, "* at least * years before *.") is some([a, n, b]) {
    return apart(a, b, number(n), unlimited)
  }

  if read(s, "* years after *, *.") is some([n, a, b]) { return apart(a, b, number(n), number(n)) }
  if read(s, "* years before *.") is some([start, b]) and start.cut_last(' ') is (a, some(n)) {
    return apart(a, b, number(n), number(n))
  }

  if read(s, "* before *.") is some([a, b]) { return apart(a, b, 1, unlimited) }
  if read(s, "* after *.") is some([b, a]) { return apart(a, b, 1, unlimited) }
  panic("can't read {sentence}")
}

const events: Map<Text, Text> = Map.of_pairs([
  ("the flood", "the great flood came"),
  ("the comet", "the comet was seen"),
  ("the fire", "the granaries burned"),
  ("the plague", "the plague broke out"),
  ("the frost", "the sea froze"),
  ("the quake", "the earth shook"),
  ("the revolt", "the bakers rebelled"),
  ("the whale", "the whale was stranded"),
])

// Returns the dates of a subject that's named as on the key's timeline.
pub fn dates_of(title: Str) -> List<Text> {
  name = title.lower_ascii()
  if events.get(name) is some(event) { return [event] }
  what = if name.starts_with("the ") {
    "voyage"
  } else if name.starts_with("king ") or name.starts_with("queen ") {
    "reign"
  } else {
    "building"
  }

  (start, end) = ends_of(what, name)
  [start, end]
}
