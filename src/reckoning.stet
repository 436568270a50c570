// Follows a chain from year to year, as a teacher would at the board.
import ./chains { Chain }
import ./facts { Bound, Date, Fact, distance, epoch, holds }

// Where the reckoning has got to.
pub data Stop {
  scrap: Size?,  // The scrap that led here. It's none for a year that's only supposed.
  date: Date,
  year: Int,
  is_limit: Bool,  // Whether the date could also be later.
}

// `early` and `late` are two of the stops, and give one date years that can't both be right.
pub data Reckoning { stops: List<Stop>, early: Stop, late: Stop }

// The meaning of a stop, which the key words as "in 412" or "in 412 or later".
pub spec fn is_so(stop: Stop, years: [Int]) -> Bool { is_so_if_moved(stop, 0, years) }

spec fn is_so_if_moved(stop: Stop, shift: Int, years: [Int]) -> Bool {
  year = distance(years, epoch, stop.date)
  if stop.is_limit { year >= stop.year + shift } else { year == stop.year + shift }
}

// Whether a stop follows from its scrap and the stop above. Only the first may be just supposed.
pub spec fn is_earned(stops: [Stop], at: Size, all: [Fact]) -> Bool {
  stop = stops.get(at) else return false
  scrap = stop.scrap else return at == 0
  scrap < all.size and every years: List<Int> {
    if holds(all[scrap], years) and (at == 0 or is_so(stops[at - 1], years)) { is_so(stop, years) }
  }
}

// Whether the fact gets from one stop to the other, however far both are moved along the calendar.
spec fn leads_anywhere(fact: Fact, from: Stop, to: Stop) -> Bool {
  every shift: Int {
    every years: List<Int> {
      if holds(fact, years) and is_so_if_moved(from, shift, years) {
        is_so_if_moved(to, shift, years)
      }
    }
  }
}

// Whether a stop would still follow if another year had been supposed. Without that, a clash might
// only show that the supposed year was wrong.
pub spec fn follows_from_any_start(stops: [Stop], at: Size, all: [Fact]) -> Bool {
  0 < at < stops.size
    and stops[at].scrap is some(scrap)
    and scrap < all.size
    and leads_anywhere(all[scrap], stops[at - 1], stops[at])
}

pub spec fn is_supposed(stops: [Stop]) -> Bool { stops.size > 0 and stops[0].scrap is none }

pub spec fn ends_in_clash(it: Reckoning) -> Bool {
  it.stops.has(it.early)
    and it.stops.has(it.late)
    and it.early.date == it.late.date
    and every years: List<Int> { not (is_so(it.early, years) and is_so(it.late, years)) }
}

pub fn follow(chain: Chain, all: [Fact], truth: [Int]) -> Reckoning {
  claim every at in 0..result.stops.size { is_earned(result.stops, at, all) }
  claim if is_supposed(result.stops) {
    every at in 1..result.stops.size { follows_from_any_start(result.stops, at, all) }
  }

  claim ends_in_clash(result)
  claim every stop in result.stops {
    if stop.scrap is some(scrap) { chain.relies_on(scrap) }
  }

  reckoning = walk(chain, all, truth)
  if not reckoning.is_sound(all) { panic("a chain's reasoning doesn't follow") }
  reckoning
}

// A chain that gives no year of its own starts from one that's taken from `truth`.
fn walk(chain: Chain, all: [Fact], truth: [Int]) -> Reckoning {
  steps = chain.starting_at(epoch).steps
  start = steps[0].bound.from
  var stop = Stop { scrap: none, date: start, year: truth[start], is_limit: false }
  var stops: List<Stop> = if start == epoch { [] } else { [stop] }
  for step in steps {
    if step.bound.to == epoch {
      // Nobody counts back to year 0, so the last scrap's year is compared with the chain's.
      dated = Stop { scrap: step.scrap, date: stop.date, year: -step.bound.least, is_limit: false }
      stops.push(dated)
      return Reckoning { stops, early: dated, late: stop }
    }

    stop = Stop {
      scrap: step.scrap,
      date: step.bound.to,
      year: stop.year + step.bound.least,
      is_limit: stop.is_limit or not all[step.scrap].is_exact(),
    }

    stops.push(stop)
  }

  Reckoning { early: stops[0], late: stop, stops }
}

const year_zero = Stop { scrap: none, date: epoch, year: 0, is_limit: false }

fn Reckoning.is_sound(self, all: [Fact]) -> Bool {
  claim if result {
    every at in 0..@stops.size { is_earned(@stops, at, all) }
  }

  claim if result and is_supposed(@stops) {
    every at in 1..@stops.size { follows_from_any_start(@stops, at, all) }
  }

  claim if result { ends_in_clash(self) }

  for at, stop in @stops {
    if stop.scrap is some(scrap) {
      fact = all.get(scrap) else return false
      is_from_above = at > 0 and leads(fact, @stops[at - 1], stop)
      is_from_calendar = @stops[0].scrap is not none and leads(fact, year_zero, stop)
      if not is_from_above and not is_from_calendar { return false }
    } else if at > 0 {
      return false
    }
  }

  @stops.has(@early)
    and @stops.has(@late)
    and @early.date == @late.date
    and @early.year < @late.year
    and not @early.is_limit
}

// Whether the fact is enough to get from one stop to the other.
fn leads(fact: Fact, from: Stop, to: Stop) -> Bool {
  claim if result {
    every years: List<Int> {
      if holds(fact, years) and is_so(from, years) { is_so(to, years) }
    }
  }

  claim if result { leads_anywhere(fact, from, to) }

  gap = to.year - from.year
  is_no_earlier = fact.bounds().has(Bound { from: from.date, to: to.date, least: gap })
  is_no_later = fact.bounds().has(Bound { from: to.date, to: from.date, least: -gap })
  is_no_earlier and (to.is_limit or (is_no_later and not from.is_limit))
}
