// Tells which puzzles are weak: fair, but with a hint at their answer (rule 12 in NOTES.md).
//
// Scraps can point to the mistake in three ways, and each is handled differently.
// - A false scrap that **breaks the norms** gives itself away alone. `evidence.falsify` never
//   writes one, so `puzzle.certify` only finds one if there's a bug, or if a start would cause it.
//   Then the sheet gets no start.
// - **Forbidden rivals** are two scraps that compare the same two dates in a way that rule 10
//   forbids. `puzzle.certify` refuses them, and `maker.make` tries again, so no puzzle has any.
// - A **ruler hint** is two scraps that suggest that one of them names the wrong ruler. These were
//   noticed after each number's puzzle had been fixed for good (rule 7), so it can't be replaced.
//   Its number is weak instead, as is one that can have no start.
//
// The program never chooses a weak number, so changing what's weak would change the puzzles that a
// class is dealt.
import ./chronicle { Chronicle }
import ./facts { Fact, find_timeline }
import ./kingdom { Kingdom }
import ./puzzle { Draft, can_agree }
import ./start

pub fn is_weak(made: Chronicle) -> Bool { has_ruler_hint(made) or start.choose(made) is none }

// Whether one scrap suggests that another names the wrong ruler, whichever scrap is really false.
pub fn has_ruler_hint(made: Chronicle) -> Bool {
  claim result or is_no_ruler_caught_out(made.puzzle.draft, made.realm)

  made.grade() != :easy and made.facts().any(scrap => is_ruler_in_doubt(scrap, made))
}

// Whether, above the easy grade, knowing how long things can last doesn't help to catch a ruler out
// with one scrap.
spec fn is_no_ruler_caught_out(draft: Draft, realm: Kingdom) -> Bool {
  draft.grade == :easy or every scrap in draft.facts {
    not is_during_a_reign(scrap, realm) or fits_each(scrap, draft)
  }
}

spec fn fits_each(scrap: Fact, draft: Draft) -> Bool {
  every other in draft.facts { can_agree(scrap, other, draft.norms) }
}

spec fn is_during_a_reign(scrap: Fact, realm: Kingdom) -> Bool {
  scrap is :during(_, first, _)
    and any subject in realm.subjects { subject.kind == :reign and subject.first == first }
}

// Whether the scrap puts something during a reign, and another suggests that it's the wrong one.
fn is_ruler_in_doubt(scrap: Fact, made: Chronicle) -> Bool {
  claim result or not is_during_a_reign(scrap, made.realm) or fits_each(scrap, made.puzzle.draft)

  :during(date, _, _) = scrap else return false
  at = made.realm.find_reign_in(scrap) else return false
  reigns = made.realm.reigns()

  // A plain "before" is only written of dates that are close, so the first two of these point to
  // another reign.
  made.facts().any(other => {
    reigns[at + 1..].any(later => other == :before(date, later.last))
      or reigns[..at].any(earlier => other == :before(earlier.first, date))
      or find_timeline(made.norms() + [scrap, other], made.realm.years.size) is none
  })
}
