// Follows a chain from year to year, as a teacher would at the board.
import ./chains { Chain }
import ./facts { Date, Fact, epoch }

// Where the reckoning has got to.
pub data Stop {
  scrap: Size?,  // The scrap that led here. It's none for a year that's only supposed.
  date: Date,
  year: Int,
  is_limit: Bool,  // Whether the date could also be later.
}

// `early` and `late` are two of the stops, and give one date years that can't both be right.
pub data Reckoning { stops: List<Stop>, early: Stop, late: Stop }

// A chain that gives no year of its own starts from one that's taken from `truth`.
pub fn follow(chain: Chain, all: [Fact], truth: [Int]) -> Reckoning {
  steps = chain.starting_at(epoch).steps
  start = steps[0].bound.from
  var stop = Stop { scrap: none, date: start, year: truth[start], is_limit: false }
  var stops: List<Stop> = if start == epoch { [] } else { [stop] }
  for step in steps {
    if step.bound.to == epoch {
      // Nobody counts back to year 0, so the last scrap's year is compared with the chain's.
      dated = Stop { scrap: step.scrap, date: stop.date, year: -step.bound.least, is_limit: false }
      stops.push(dated)
      return Reckoning { stops, early: dated, late: stop }
    }

    stop = Stop {
      scrap: step.scrap,
      date: step.bound.to,
      year: stop.year + step.bound.least,
      is_limit: stop.is_limit or not all[step.scrap].is_exact(),
    }

    stops.push(stop)
  }

  Reckoning { early: stops[0], late: stop, stops }
}
