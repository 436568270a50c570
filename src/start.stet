// Chooses the year that's filled in to start a pupil off. A pupil may trust it, so it's evidence
// too, and could expose the mistake. A puzzle has to keep its start in later versions.
import ./facts { Date, Fact, epoch }
import ./puzzle { Draft, Puzzle, can_agree, can_hold, three_can_agree }

pub data Start { date: Date, year: Int }

// This is the date of a sheet's first blank. Later dates have later blanks.
const first_crowning: Date = epoch + 1

fn Start.fact(self) -> Fact { :dated(@date, @year) }

// Returns none if every year would give too much away.
pub fn choose(fair: Puzzle) -> Start? {
  claim if result is some(start) {
    start.date == first_crowning and fair.draft.truth.get(start.date) == start.year
  }

  claim if result is some(start) { is_no_short_cut(start.fact(), fair.draft) }

  if start_at(first_crowning, fair.draft) is some(usual) { return usual }

  // The dates that won't do are those near the mistake. Going forwards would stop just past it, and
  // so point it out.
  for date in reverse first_crowning + 1..fair.draft.truth.size {
    if start_at(date, fair.draft) is some(other) { return other }
  }

  none
}

// Whether, for a pupil who trusts this, the false scrap could still be true by itself, and it still
// takes as many scraps to show a contradiction as the grade promises.
spec fn is_no_short_cut(trusted: Fact, draft: Draft) -> Bool {
  given = draft.ground_rules + [trusted]
  (draft.facts.get(draft.culprit) is some(mistake) and can_hold(mistake, draft.norms + [trusted]))
    and (draft.grade == :easy or every a in draft.facts {
      every b in draft.facts { can_agree(a, b, given) }
    })
    and (draft.grade != :hard or every a in draft.facts {
      every b in draft.facts {
        every c in draft.facts { three_can_agree(a, b, c, given) }
      }
    })
}

// Returns none unless the puzzle passes its check again, with this year among what a pupil assumes.
fn start_at(date: Date, draft: Draft) -> Start? {
  start = Start { date, year: draft.truth[date] }
  _ = puzzle.certify(Draft {
    ..draft,
    ground_rules: draft.ground_rules + [start.fact()],
    norms: draft.norms + [start.fact()],
  }) catch flaw {
    if flaw is :giveaway | :pair_clashes | :three_clash { return none }
    panic("a true year can't cause this flaw: {flaw}")
  }

  start
}
