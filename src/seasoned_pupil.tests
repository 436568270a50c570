// A pupil who has seen many sheets, and looks for short cuts in their English. It's the model of
// weak numbers and of starts (rules 11 and 12 in NOTES.md), and shares nothing with the code for
// them.
import ./chronicle { Seed }
import ./english { Limit, apart, dates_of, unlimited, within, year_zero }
import ./printed { blamed_in, groups, texts }
import ./pupil { Reading, pages }
import ./puzzle { Grade }
import ./solver { deduce }

// Whether one scrap puts something during a reign, and the other hints that it's the wrong reign.
fn Reading.is_ruler_hint(self, ours: [Limit], theirs: [Limit]) -> Bool {
  thing = ours[0].later
  at = @rulers.find_where(ruler => ours == within(thing, "reign", ruler)) else return false
  (a, b) = (theirs[0].earlier, theirs[0].later)
  if theirs == apart(a, b, 1, unlimited) {
    if a == thing and @rulers[at + 1..].any(it => @is_same_date(b, "{it} died")) { return true }
    if b == thing and @rulers[..at].any(it => @is_same_date(a, "{it} was crowned")) { return true }
  }

  deduce(@given + @experience + ours + theirs) is none
}

pub fn sees_ruler_hint(seed: Seed, grade: Grade) -> Bool {
  if grade == :easy { return false }
  (reading, _) = pages(seed, grade)
  scraps = reading.scraps.values()
  scraps.any(ours => scraps.any(theirs => reading.is_ruler_hint(ours, theirs)))
}

// Whether up to `count` of the scraps are enough to contradict what's assumed.
fn can_expose(assumed: [Limit], scraps: [List<Limit>], count: Int) -> Bool {
  if deduce(assumed) is none { return true }
  if count == 0 { return false }
  for at, scrap in scraps {
    if can_expose(assumed + scrap, scraps[at + 1..], count - 1) { return true }
  }

  false
}

fn Reading.is_spoiled_by(self, trusted: [Limit], culprit: Str, grade: Grade) -> Bool {
  assumed = @given + trusted + @scraps[culprit]
  other_scraps = match grade {
    :easy => 0
    :medium => 1
    :hard => 2
  }

  deduce(assumed + @experience) is none
    or can_expose(assumed + @common_sense, @scraps.values(), other_scraps)
}

// Whether a scrap gives a calendar year, `earliest` or later, to something other than a ruler.
fn Reading.has_year_from(self, earliest: Int) -> Bool {
  @scraps.values().flat_map(limits => limits).any(limit => {
    limit.earlier == year_zero
      and limit.most >= earliest
      and not @rulers.any(ruler => limit.later.starts_with(ruler))
  })
}

// Returns the key's year for the first blank, unless it would spoil the puzzle.
pub fn safe_start(seed: Seed, grade: Grade) -> Text? {
  (reading, key_page) = pages(seed, grade)
  culprit = blamed_in(key_page)
  first_row = texts(groups(key_page, "subject")[0])
  year = first_row[1].to_int() else panic("{first_row[1]} isn't a year")
  if grade == :easy and reading.has_year_from(year + 49) { return none }
  trusted = apart(year_zero, dates_of(first_row[0])[0], year, year)
  if reading.is_spoiled_by(trusted, culprit, grade) { none } else { first_row[1] }
}

pub fn finds_weak(seed: Seed, grade: Grade) -> Bool {
  sees_ruler_hint(seed, grade) or safe_start(seed, grade) is none
}
