import ./chronicle { Seed, compose }
import ./puzzle { Grade }

const truth: List<Int> = [0, 400, 410, 420]

fn years_along(all: [Fact]) -> List<(Date, Int, Bool)> {
  chain = chains.find_clashes(all, 0, truth)[0]
  follow(chain, all, truth).stops.map(stop => (stop.date, stop.year, stop.is_limit))
}

expect years_along([:exactly(1, 2, 14), :dated(1, 400), :dated(2, 410)])
  == [(1, 400, false), (2, 414, false), (2, 410, false)]

expect years_along([:exactly(1, 2, 14), :at_least(2, 3, 10), :exactly(1, 3, 20)])
  == [(1, 400, false), (2, 414, false), (3, 424, true), (1, 404, true)]

test "a reckoning ends with two years for one date" (seed: Seed, grade: Grade) {
  draft = compose(seed, grade).puzzle.draft
  for chain in draft.chains {
    Reckoning { stops, early, late } = follow(chain, draft.facts, draft.truth)
    expect early.date == late.date and late.year - early.year == chain.excess()
    expect not early.is_limit and stops.has(early) and stops.has(late)
    expect stops.filter_map(stop => stop.scrap).sorted() == chain.steps.map(it => it.scrap).sorted()
  }
}
