// What a statement can say about dates, apart from any wording.

// Something that happened in one year, as an index into a timeline's list of years.
pub type Date = Size

// The calendar's year 0. Treating it as a date makes "in 412" one more distance between two dates.
pub const epoch: Date = 0

pub type Fact =
  | dated(date: Date, year: Int)
  | exactly(earlier: Date, later: Date, gap: Int)
  | at_least(earlier: Date, later: Date, gap: Int)
  | soon_after(earlier: Date, later: Date, gap: Int)
  | before(earlier: Date, later: Date)
  | during(date: Date, first: Date, last: Date)

// Says that `to` is at least `least` years after `from`. A negative `least` lets it be earlier.
pub data Bound { from: Date, to: Date, least: Int }

// A date that's past the end of the list is in year 0, so that every list is a timeline.
pub spec fn year_of(years: [Int], date: Date) -> Int { years.get(date) else 0 }

pub spec fn distance(years: [Int], from: Date, to: Date) -> Int {
  year_of(years, to) - year_of(years, from)
}

// The meaning of each kind of statement, which all the claims about puzzles rest on.
pub spec fn holds(fact: Fact, years: [Int]) -> Bool {
  match fact {
    :dated(date, year) => distance(years, epoch, date) == year
    :exactly(earlier, later, gap) => distance(years, earlier, later) == gap
    :at_least(earlier, later, gap) => distance(years, earlier, later) >= gap
    :soon_after(earlier, later, gap) => 0 < distance(years, earlier, later) <= gap
    :before(earlier, later) => year_of(years, earlier) < year_of(years, later)
    :during(date, first, last) =>
      year_of(years, first) <= year_of(years, date) <= year_of(years, last)
  }
}

// Whether the statement says how one of these dates lies to the other.
spec fn compares(fact: Fact, x: Date, y: Date) -> Bool {
  match fact {
    :dated(date, _) => is_same_pair(epoch, date, x, y)
    :exactly(a, b, _) | :at_least(a, b, _) | :soon_after(a, b, _) | :before(a, b) =>
      is_same_pair(a, b, x, y)
    :during(date, first, last) => is_same_pair(date, first, x, y) or is_same_pair(date, last, x, y)
  }
}

spec fn is_same_pair(a: Date, b: Date, x: Date, y: Date) -> Bool {
  (a == x and b == y) or (a == y and b == x)
}

pub spec fn compare_same_dates(a: Fact, b: Fact) -> Bool {
  any x: Date {
    any y: Date { compares(a, x, y) and compares(b, x, y) }
  }
}

pub spec fn obeys(bound: Bound, years: [Int]) -> Bool {
  distance(years, bound.from, bound.to) >= bound.least
}

// Returns the one or two bounds that together say the same as the fact.
pub fn Fact.bounds(self) -> List<Bound> {
  claim every years: List<Int> {
    holds(self, years) == every bound in result { obeys(bound, years) }
  }

  match self {
    :dated(date, year) => between(epoch, date, year, year)
    :exactly(earlier, later, gap) => between(earlier, later, gap, gap)
    :at_least(earlier, later, gap) => [Bound { from: earlier, to: later, least: gap }]
    :soon_after(earlier, later, gap) => between(earlier, later, 1, gap)
    :before(earlier, later) => [Bound { from: earlier, to: later, least: 1 }]
    :during(date, first, last) => [
      Bound { from: first, to: date, least: 0 },
      Bound { from: date, to: last, least: 0 },
    ]
  }
}

fn between(earlier: Date, later: Date, least: Int, most: Int) -> List<Bound> {
  [Bound { from: earlier, to: later, least }, Bound { from: later, to: earlier, least: -most }]
}

// Whether the fact gives a distance to the year, and not just a limit on it.
pub fn Fact.is_exact(self) -> Bool { @exact_ends() is not none }

// Returns the two dates whose distance an exact fact gives.
pub fn Fact.exact_ends(self) -> (Date, Date)? {
  match self {
    :dated(date, _) => (epoch, date)
    :exactly(earlier, later, _) => (earlier, later)
    :at_least(_, _, _) | :soon_after(_, _, _) | :before(_, _) | :during(_, _, _) => none
  }
}

// Returns the years that the timeline has to spare, which is negative if it breaks the bound.
pub fn Bound.slack(self, years: [Int]) -> Int {
  claim (result >= 0) == obeys(self, years)

  years[@to] - years[@from] - @least
}

pub fn Fact.is_true(self, years: [Int]) -> Bool {
  claim result == holds(self, years)

  @bounds().all(bound => bound.slack(years) >= 0)
}

// Returns years for the dates in 0..date_count that make every fact true, or none if they clash.
pub fn find_timeline(facts: [Fact], date_count: Size) -> List<Int>? {
  claim if result is some(years) {
    every fact in facts { holds(fact, years) }
  }

  // This is the Bellman-Ford algorithm. Dates are pushed later until nothing pushes them, which
  // takes fewer rounds than there are dates unless some of them push each other in a circle.
  bounds = facts.flat_map(fact => fact.bounds())
  var years = List.filled(date_count, 0)
  for _ in 0..date_count {
    for bound in bounds {
      years[bound.to] = max(years[bound.to], years[bound.from] + bound.least)
    }
  }

  if facts.all(fact => fact.is_true(years)) { years } else { none }
}

// Whether two statements compare the same two dates.
pub fn overlap(a: Fact, b: Fact) -> Bool {
  claim result == compare_same_dates(a, b)

  a.bounds().any(
    x => b.bounds().any(y => (x.from, x.to) == (y.from, y.to) or (x.from, x.to) == (y.to, y.from))
  )
}
