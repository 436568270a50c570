import ./chronicle { Seed, compose }
import ./puzzle { Grade }

const truth: List<Int> = [0, 400, 410, 420]

fn years_along(all: [Fact]) -> List<(Date, Int, Bool)> {
  chain = chains.find_clashes(all, 0, truth)[0]
  follow(chain, all, truth).stops.map(stop => (stop.date, stop.year, stop.is_limit))
}

expect years_along([:exactly(1, 2, 14), :dated(1, 400), :dated(2, 410)])
  == [(1, 400, false), (2, 414, false), (2, 410, false)]

expect years_along([:exactly(1, 2, 14), :at_least(2, 3, 10), :exactly(1, 3, 20)])
  == [(1, 400, false), (2, 414, false), (3, 424, true), (1, 404, true)]

test "a reckoning ends with two years for one date" (seed: Seed, grade: Grade) {
  made = compose(seed, grade)
  for chain in made.chains() {
    Reckoning { stops, early, late } = follow(chain, made.facts(), made.truth())
    expect early.date == late.date and late.year - early.year == chains.excess(chain)
    expect not early.is_limit and stops.has(early) and stops.has(late)
    expect stops.filter_map(stop => stop.scrap).sorted() == chain.steps.map(it => it.scrap).sorted()
  }
}

// Date 1 is supposed to be in 400, so date 2 is in 414, date 3 in 424 or later, and date 1 in 404
// or later.
const loose: List<Fact> = [:exactly(1, 2, 14), :at_least(2, 3, 10), :exactly(1, 3, 20)]

fn loose_reckoning() -> Reckoning {
  follow(chains.find_clashes(loose, 0, truth)[0], loose, truth)
}

test "a line is unsound with another year, date or scrap, or if it's only supposed" {
  var it = loose_reckoning()
  expect it.is_sound(loose)
  at = each(1, 2)
  stop = it.stops[at]
  it.stops[at] = each(
    Stop { ..stop, year: stop.year + 1 },
    Stop { ..stop, date: 1 },
    Stop { ..stop, scrap: 2 },
    Stop { ..stop, scrap: loose.size },
    Stop { ..stop, scrap: none },
  )
  expect not it.is_sound(loose)
}

test "a line is unsound if it drops an 'or later'" {
  var it = loose_reckoning()
  it.stops[each(2, 3)].is_limit = false
  it.late = it.stops[3]
  expect not it.is_sound(loose)
}

test "a conclusion is unsound unless two of the lines disagree about one date" {
  it = loose_reckoning()
  late = each(it.early, it.stops[1], Stop { ..it.late, year: 405 })
  expect not Reckoning { ..it, late }.is_sound(loose)
}

test "reasoning is unsound if it only shows that the year it supposed was wrong" {
  agreeing: List<Fact> = [:exactly(1, 2, 10), :dated(2, 410)]
  supposed = Stop { scrap: none, date: 1, year: 404, is_limit: false }
  late = Stop { scrap: 0, date: 2, year: 414, is_limit: false }
  early = Stop { scrap: 1, date: 2, year: 410, is_limit: false }
  expect not Reckoning { stops: [supposed, late, early], early, late }.is_sound(agreeing)
}
