// An invented kingdom, and what really happened in it.
import random { Rng }
import ./dice { between, pick }
import ./facts { Date, Fact, epoch, holds, year_of }

pub table Event | title: Str   | clause: Str {
  flood         | "The flood"  | "the great flood came"
  comet         | "The comet"  | "the comet was seen"
  fire          | "The fire"   | "the granaries burned"
  plague        | "The plague" | "the plague broke out"
  frost         | "The frost"  | "the sea froze"
  quake         | "The quake"  | "the earth shook"
  revolt        | "The revolt" | "the bakers rebelled"
  whale         | "The whale"  | "the whale was stranded"
}

pub type Kind = reign | voyage | building | event(Event)

// Returns the fewest and the most years that a subject of this kind lasts.
pub table lengths(kind: Kind) -> (Int, Int) {
  :reign    => (12, 27)
  :voyage   => (2, 9)
  :building => (6, 20)
  :event(_) => (0, 0)
}

// An event has just one date, so its `first` and `last` are the same. A reign's `last` is the
// next reign's `first`.
pub data Subject { kind: Kind, name: Text, first: Date, last: Date }

pub data Kingdom { name: Text, subjects: List<Subject>, years: List<Int> }

// How many of each kind of subject a kingdom has.
pub data Cast { reigns: Size, voyages: Size, buildings: Size, events: Size }

// No two rulers share an initial, so that a pupil's notes can be short.
const rulers: List<Text> = [
  "King Aldric", "Queen Berrin", "King Corvin", "Queen Dagna", "King Edmer", "Queen Fenna",
  "King Godric", "Queen Hilde", "King Ivo", "Queen Jessa", "King Kenric", "Queen Lisbet",
  "King Merrick", "Queen Nesta", "King Osmund", "Queen Petra", "King Rollo", "Queen Sunniva",
  "King Tancred", "Queen Una", "King Wystan", "Queen Ysolde",
]

const ships: List<Text> = [
  "Heron", "Petrel", "Marigold", "Grey Goose", "Bold Otter", "North Star", "Kittiwake", "Good Hope",
]

const stems: List<Text> = ["Ash", "Bram", "Cald", "Elm", "Gal", "Harn", "Mar", "Orm", "Tarn", "Wen"]
const realm_endings: List<Text> = ["avia", "mark", "oria", "land", "esse", "ovy"]
const town_endings: List<Text> = ["ford", "wick", "by", "stow", "mere"]
const works: List<Text> = ["Abbey", "Bridge", "Castle", "Tower", "Minster", "Library"]

pub fn invent(edit rng: Rng, cast: Cast) -> Kingdom {
  require cast.reigns >= 2

  name = pick(edit rng, stems) + pick(edit rng, realm_endings)
  start = between(edit rng, 300, 900)
  var kingdom = Kingdom { name, subjects: [], years: [0, start] }
  for ruler in rng.sample(rulers, cast.reigns) {
    first = kingdom.years.size - 1
    last = kingdom.add_date(kingdom.years[first] + any_length(edit rng, :reign))
    kingdom.subjects.push(Subject { kind: :reign, name: ruler, first, last })
  }

  end = kingdom.years[kingdom.years.size - 1]
  for ship in rng.sample(ships, cast.voyages) {
    length = any_length(edit rng, :voyage)
    kingdom.add_span(:voyage, "the {ship}", between(edit rng, start, end - length), length)
  }

  for work in rng.sample(works, cast.buildings) {
    town = pick(edit rng, stems) + pick(edit rng, town_endings)
    length = any_length(edit rng, :building)
    kingdom.add_span(:building, "{town} {work}", between(edit rng, start, end - length), length)
  }

  for event in rng.sample(Event.all, cast.events) {
    date = kingdom.add_date(between(edit rng, start, end))
    kingdom.subjects.push(Subject {
      kind: :event(event),
      name: event.title,
      first: date,
      last: date,
    })
  }

  kingdom
}

fn any_length(edit rng: Rng, kind: Kind) -> Int {
  (fewest, most) = lengths(kind)
  between(edit rng, fewest, most)
}

fn Kingdom.add_date(edit self, year: Int) -> Date {
  @years.push(year)
  @years.size - 1
}

fn Kingdom.add_span(edit self, kind: Kind, name: Str, start: Int, length: Int) {
  first = @add_date(start)
  last = @add_date(start + length)
  @subjects.push(Subject { kind, name, first, last })
}

// Returns the subjects that last for some years, which is all but the events.
pub fn Kingdom.spans(self) -> List<Subject> { @subjects.filter(it => it.first != it.last) }

pub fn Kingdom.reigns(self) -> List<Subject> { @subjects.filter(it => it.kind == :reign) }

// Returns the position in `reigns()` of the reign that a "during" statement names. It's none for a
// voyage or a building, and for any other kind of statement.
pub fn Kingdom.find_reign_in(self, fact: Fact) -> Size? {
  :during(_, first, _) = fact else return none
  @reigns().find_where(reign => reign.first == first)
}

pub fn Kingdom.span_between(self, first: Date, last: Date) -> Subject? {
  @spans().first_where(span => span.first == first and span.last == last)
}

// Returns the subjects that begin or end at the date. Only a change of ruler has two.
pub fn Kingdom.subjects_at(self, date: Date) -> List<Subject> {
  @subjects.filter(subject => subject.first == date or subject.last == date)
}

// Everything ends after it begins. Since reigns share dates, that also keeps the rulers in order.
pub fn Kingdom.ground_rules(self) -> List<Fact> {
  claim every years: List<Int> {
    (every rule in result { holds(rule, years) }) == every subject in @subjects {
      subject.first == subject.last or year_of(years, subject.first) < year_of(years, subject.last)
    }
  }

  @spans().map(span => Fact.before(span.first, span.last))
}

// Returns what's true of every kingdom, and so what a class could learn from many puzzles: how long
// each kind of subject can last, and that everything happens in the rulers' time.
pub fn Kingdom.norms(self) -> List<Fact> {
  var norms = List<Fact>()
  for span in @spans() {
    (fewest, most) = lengths(span.kind)
    norms.push(:at_least(span.first, span.last, fewest))
    norms.push(:soon_after(span.first, span.last, most))
  }

  reigns = @reigns()
  for date in epoch + 1..@years.size {
    norms.push(:during(date, reigns[0].first, reigns[reigns.size - 1].last))
  }

  norms
}

// Whether the kingdom would still keep the norms if the date were `shift` years later.
pub fn Kingdom.could_move(self, date: Date, shift: Int) -> Bool {
  var years = copy @years
  years[date] += shift
  @norms().all(norm => norm.is_true(years))
}
