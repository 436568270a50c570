// Draws true statements about a kingdom, and turns one into a believable mistake.
import random { Rng }
import ./facts { Date, Fact, epoch }
import ./kingdom { Kingdom, lengths, pick }

// Dates that are further apart aren't compared, which keeps the arithmetic light.
const widest_gap = 30

// Returns a true statement that gives a year or an exact number of years.
pub fn exact_fact(edit rng: Rng, kingdom: Kingdom) -> Fact {
  roll = rng.below(100)
  if roll < 15 {
    date = any_date(edit rng, kingdom)
    return :dated(date, kingdom.years[date])
  }

  (earlier, later) = if roll < 40 {
    span = pick(edit rng, kingdom.spans())
    (span.first, span.last)
  } else {
    nearby_dates(edit rng, kingdom)
  }

  :exactly(earlier, later, kingdom.years[later] - kingdom.years[earlier])
}

// Returns a true statement that only sets a limit. It leaves little to spare, or it would seldom
// clash with anything.
pub fn loose_fact(edit rng: Rng, kingdom: Kingdom) -> Fact {
  years = kingdom.years
  loop {
    if rng.chance(0.6) {
      date = any_date(edit rng, kingdom)
      span = pick(edit rng, kingdom.spans())
      if years[span.first] < years[date] < years[span.last] {
        return :during(date, span.first, span.last)
      }

      continue
    }

    (earlier, later) = nearby_dates(edit rng, kingdom)
    gap = years[later] - years[earlier]
    if gap == 0 or is_order_obvious(kingdom, earlier, later) { continue }
    if gap <= 5 { return :before(earlier, later) }
    if rng.chance(0.5) { return :at_least(earlier, later, gap - gap % 5) }
    return :soon_after(earlier, later, gap.round_up(5))
  }
}

// Returns a false version of a true statement, or none if this try didn't give a believable one.
pub fn falsify(edit rng: Rng, kingdom: Kingdom, fact: Fact) -> Fact? {
  claim if result is some(mistake) { not facts.holds(mistake, kingdom.years) }

  slip = rng.between(3, 10) * pick(edit rng, [-1, 1])
  mistake: Fact = match fact {
    :dated(date, year) => :dated(date, year + slip)
    :exactly(earlier, later, gap) => if gap + slip > 0 {
      :exactly(earlier, later, gap + slip)
    } else {
      return none
    }
    :at_least(earlier, later, gap) => :at_least(earlier, later, gap + 10)
    :soon_after(earlier, later, gap) => if gap > 10 {
      :soon_after(earlier, later, gap - 10)
    } else {
      return none
    }
    :before(earlier, later) => :before(later, earlier)
    :during(date, first, last) => {
      // The scribe has named the wrong ruler.
      reigns = kingdom.reigns()
      if not reigns.any(reign => reign.first == first) { return none }
      wrong = try rng.choice(reigns.filter(reign => reign.first == last or reign.last == first))
      :during(date, wrong.first, wrong.last)
    }
  }

  if mistake.is_true(kingdom.years) or stands_out(kingdom, mistake) { none } else { mistake }
}

// Whether the statement says something that no true one could, and so gives itself away.
fn stands_out(kingdom: Kingdom, fact: Fact) -> Bool {
  // Nothing happens before the first ruler is crowned, or after the last one dies.
  if fact is :before(earlier, later) {
    reigns = kingdom.reigns()
    return later == reigns[0].first or earlier == reigns[reigns.size - 1].last
  }

  if fact is :exactly(first, last, gap) and kingdom.span_between(first, last) is some(span) {
    (fewest, most) = lengths(span.kind)
    return gap < fewest or gap > most
  }

  fact is :exactly(_, _, gap) | :at_least(_, _, gap) and gap > widest_gap
}

// Whether two statements compare the same two dates.
pub fn overlap(a: Fact, b: Fact) -> Bool {
  a.bounds().any(
    x => b.bounds().any(y => (x.from, x.to) == (y.from, y.to) or (x.from, x.to) == (y.to, y.from))
  )
}

fn any_date(edit rng: Rng, kingdom: Kingdom) -> Date {
  rng.between(epoch + 1, kingdom.years.size - 1)
}

// Returns two different dates, the earlier one first.
fn nearby_dates(edit rng: Rng, kingdom: Kingdom) -> (Date, Date) {
  loop {
    earlier = any_date(edit rng, kingdom)
    later = any_date(edit rng, kingdom)
    gap = kingdom.years[later] - kingdom.years[earlier]
    if earlier != later and 0 <= gap <= widest_gap { return (earlier, later) }
  }
}

// Whether a pupil knows which comes first without being told.
fn is_order_obvious(kingdom: Kingdom, earlier: Date, later: Date) -> Bool {
  reigns = kingdom.reigns()
  kingdom.span_between(earlier, later) is not none
    or (reigns.any(reign => reign.first == earlier) and reigns.any(reign => reign.last == later))
}
