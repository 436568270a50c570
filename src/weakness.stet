// Tells which puzzles are weak: fair, but with a hint at their answer (rule 12 in NOTES.md).
//
// Scraps can point to the mistake in three ways, and each is handled differently.
// - A false scrap that **breaks the norms** gives itself away alone. `evidence.falsify` never
//   writes one, so `puzzle.certify` only finds one if there's a bug, or if a start would cause it.
//   Then the sheet gets no start.
// - **Forbidden rivals** are two scraps that compare the same two dates (rule 10). `puzzle.certify`
//   refuses them, and `maker.make` tries again, so no puzzle has any.
// - A **ruler hint** is two scraps that suggest that one of them names the wrong ruler. These were
//   noticed after each number's puzzle had been fixed for good (rule 7), so it can't be made again.
//   Its number is weak instead, as is one that can have no start.
//
// The program never chooses a weak number, so changing what's weak would change the puzzles that a
// class is dealt.
import ./chronicle { Chronicle }
import ./facts { Fact, find_timeline }
import ./kingdom { Kingdom }
import ./puzzle { can_agree }
import ./start

pub fn is_weak(made: Chronicle) -> Bool { has_ruler_hint(made) or start.choose(made) is none }

// Whether one scrap suggests that another names the wrong ruler, whichever scrap is really false.
pub fn has_ruler_hint(made: Chronicle) -> Bool {
  // Otherwise, knowing how long things can last doesn't help to catch a ruler out with one scrap.
  claim result or made.puzzle.draft.grade == :easy or every scrap in made.puzzle.draft.facts {
    not is_during_a_reign(scrap, made.realm)
      or every other in made.puzzle.draft.facts { can_agree(scrap, other, made.puzzle.draft.norms) }
  }

  draft = made.puzzle.draft
  draft.grade != :easy
    and draft.facts.any(scrap => draft.facts.any(other => is_ruler_hint(scrap, other, made)))
}

spec fn is_during_a_reign(scrap: Fact, realm: Kingdom) -> Bool {
  scrap is :during(_, first, _)
    and any subject in realm.subjects { subject.kind == :reign and subject.first == first }
}

fn is_ruler_hint(scrap: Fact, other: Fact, made: Chronicle) -> Bool {
  :during(date, _, _) = scrap else return false
  at = made.realm.find_reign_in(scrap) else return false
  reigns = made.realm.reigns()

  // A plain "before" is only written of dates that are close, so these two point to another reign.
  reigns[at + 1..].any(later => other == :before(date, later.last))
    or reigns[..at].any(earlier => other == :before(earlier.first, date))
    or find_timeline(made.puzzle.draft.norms + [scrap, other], made.realm.years.size) is none
}
