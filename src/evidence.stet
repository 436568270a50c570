// Draws true statements about a kingdom, and turns one into a believable mistake.
import random { Rng }
import ./dice { between, chance, pick }
import ./facts { Date, Fact, epoch }
import ./kingdom { Kingdom }

// Dates that are further apart aren't compared, which keeps the arithmetic light.
const widest_gap = 30

// A limit on dates that are this close just says which came first.
const close_gap = 5

// Returns a true statement that gives a year or an exact number of years.
pub fn exact_fact(edit rng: Rng, kingdom: Kingdom) -> Fact {
  roll = rng.below(100)
  if roll < 15 {
    date = any_date(edit rng, kingdom)
    return :dated(date, kingdom.years[date])
  }

  (earlier, later) = if roll < 40 {
    span = pick(edit rng, kingdom.spans())
    (span.first, span.last)
  } else {
    nearby_dates(edit rng, kingdom)
  }

  :exactly(earlier, later, kingdom.years[later] - kingdom.years[earlier])
}

// Returns a true statement that only sets a limit. It leaves little to spare, or it would seldom
// clash with anything.
pub fn loose_fact(edit rng: Rng, kingdom: Kingdom) -> Fact {
  years = kingdom.years
  loop {
    if chance(edit rng, 0.6) {
      date = any_date(edit rng, kingdom)
      span = pick(edit rng, kingdom.spans())
      if years[span.first] < years[date] < years[span.last] {
        return :during(date, span.first, span.last)
      }

      continue
    }

    (earlier, later) = nearby_dates(edit rng, kingdom)
    gap = years[later] - years[earlier]
    if gap == 0 or is_order_obvious(kingdom, earlier, later) { continue }
    return if chance(edit rng, 0.5) {
      lower_limit(earlier, later, gap)
    } else {
      upper_limit(earlier, later, gap)
    }
  }
}

// These two put a limit on dates that are `gap` years apart, for true and false statements alike.
fn lower_limit(earlier: Date, later: Date, gap: Int) -> Fact {
  if gap <= close_gap { :before(earlier, later) } else { :at_least(earlier, later, gap - gap % 5) }
}

fn upper_limit(earlier: Date, later: Date, gap: Int) -> Fact {
  if gap <= close_gap {
    :before(earlier, later)
  } else {
    :soon_after(earlier, later, gap.round_up(5))
  }
}

// Returns a false version of a true statement, or none if this try didn't give a believable one.
// It's what a true statement about another kingdom would say, so that it can't give itself away.
pub fn falsify(edit rng: Rng, kingdom: Kingdom, fact: Fact) -> Fact? {
  claim if result is some(mistake) { not facts.holds(mistake, kingdom.years) }

  slip = between(edit rng, 3, 10) * pick(edit rng, [-1, 1])
  mistake: Fact = match fact {
    :dated(date, year) => :dated(date, year + slip)
    :exactly(earlier, later, _) =>
      :exactly(earlier, later, try slipped_gap(kingdom, earlier, later, slip))
    :at_least(earlier, later, _) =>
      lower_limit(earlier, later, try slipped_gap(kingdom, earlier, later, 10))
    :soon_after(earlier, later, _) =>
      upper_limit(earlier, later, try slipped_gap(kingdom, earlier, later, -10))
    :before(earlier, later) => {
      // The dates are as close as before, but the other way round.
      gap = kingdom.years[later] - kingdom.years[earlier]
      lower_limit(later, earlier, try slipped_gap(kingdom, later, earlier, 2 * gap))
    }
    :during(date, first, last) => {
      // The scribe has named the wrong ruler.
      if kingdom.find_reign_in(fact) is none { return none }
      neighbors = kingdom.reigns().filter(reign => reign.first == last or reign.last == first)
      wrong = pick(edit rng, neighbors)
      :during(date, wrong.first, wrong.last)
    }
  }

  if mistake.is_true(kingdom.years) { none } else { mistake }
}

// Returns the gap between two dates with `slip` added, if moving one of them would give a kingdom
// that could have been invented, and whose true statements could compare them.
//
// Only one date moves. If others could make way, a gap that needs a very rare kingdom would seldom
// be true but often be the mistake.
fn slipped_gap(kingdom: Kingdom, earlier: Date, later: Date, slip: Int) -> Int? {
  gap = kingdom.years[later] - kingdom.years[earlier] + slip
  is_possible = kingdom.could_move(later, slip) or kingdom.could_move(earlier, -slip)
  if is_possible and 0 < gap <= widest_gap { gap } else { none }
}

fn any_date(edit rng: Rng, kingdom: Kingdom) -> Date {
  between(edit rng, epoch + 1, kingdom.years.size - 1)
}

// Returns two different dates, the earlier one first.
fn nearby_dates(edit rng: Rng, kingdom: Kingdom) -> (Date, Date) {
  loop {
    earlier = any_date(edit rng, kingdom)
    later = any_date(edit rng, kingdom)
    gap = kingdom.years[later] - kingdom.years[earlier]
    if earlier != later and 0 <= gap <= widest_gap { return (earlier, later) }
  }
}

// Whether a pupil knows which comes first without being told.
fn is_order_obvious(kingdom: Kingdom, earlier: Date, later: Date) -> Bool {
  reigns = kingdom.reigns()
  kingdom.span_between(earlier, later) is not none
    or (reigns.any(reign => reign.first == earlier) and reigns.any(reign => reign.last == later))
}
