// Chooses the year that's filled in to start a pupil off. A pupil may trust it, so it's evidence
// too, and could expose the mistake. A puzzle has to keep its start in later versions.
import ./chronicle { Chronicle }
import ./facts { Date, Fact, epoch }
import ./kingdom { Kingdom }
import ./puzzle { Draft, can_agree, can_hold, three_can_agree }

// This is the date of a sheet's first blank. A start is never in another, since a pupil could tell
// the mistake from which one it was in.
const first_crowning: Date = epoch + 1

// Few easy kingdoms last this many years, so a year that's this far from the start is mostly false.
const far = 49

// Returns the first blank's year, or none if that would give too much away.
pub fn choose(made: Chronicle) -> Int? {
  claim if result is some(year) { made.puzzle.draft.truth.get(first_crowning) == year }
  claim if result is some(year) {
    is_no_short_cut(:dated(first_crowning, year), made.puzzle.draft)
  }

  claim if result is some(year) { are_only_rulers_far(year, made.puzzle.draft, made.realm) }

  year = made.truth()[first_crowning]
  if made.grade() == :easy and has_far_year(made, year) { return none }

  // The puzzle has to pass its check again, with this year among what a pupil assumes.
  draft = made.puzzle.draft
  trusted = Fact.dated(first_crowning, year)
  _ = puzzle.certify(Draft {
    ..draft,
    ground_rules: draft.ground_rules + [trusted],
    norms: draft.norms + [trusted],
  }) catch flaw {
    if flaw is :breaks_norms | :pair_clashes | :three_clash { return none }
    panic("a true year can't cause this flaw: {flaw}")
  }

  year
}

// Whether any scrap, true or false, dates a ship, a building or an event far from the start.
fn has_far_year(made: Chronicle, start: Int) -> Bool {
  made.facts().any(fact => {
    :dated(date, year) = fact else return false
    year - start >= far and made.realm.subjects_at(date).any(subject => subject.kind != :reign)
  })
}

// Whether, on an easy sheet, only a ruler is ever dated 49 or more years after the start.
spec fn are_only_rulers_far(start: Int, draft: Draft, realm: Kingdom) -> Bool {
  draft.grade != :easy or every subject in realm.subjects {
    subject.kind == :reign or every fact in draft.facts {
      if fact is :dated(date, given) and (date == subject.first or date == subject.last) {
        given - start < 49
      }
    }
  }
}

// Whether, for a pupil who trusts this, the false scrap could still be true by itself, and it still
// takes as many scraps to show a contradiction as the grade promises.
spec fn is_no_short_cut(trusted: Fact, draft: Draft) -> Bool {
  given = draft.ground_rules + [trusted]
  (draft.facts.get(draft.culprit) is some(mistake) and can_hold(mistake, draft.norms + [trusted]))
    and (draft.grade == :easy or every a in draft.facts {
      every b in draft.facts { can_agree(a, b, given) }
    })
    and (draft.grade != :hard or every a in draft.facts {
      every b in draft.facts {
        every c in draft.facts { three_can_agree(a, b, c, given) }
      }
    })
}
