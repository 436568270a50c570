// Tells which puzzles hint at their answer. A weak one keeps its number, but the program never
// chooses it. So changing what's weak would change the puzzles that a class is dealt.
import ./chronicle { Chronicle }
import ./facts { Fact, find_timeline }
import ./kingdom { Kingdom }
import ./puzzle { can_agree }
import ./start

pub fn is_weak(made: Chronicle) -> Bool { has_hinting_pair(made) or start.choose(made) is none }

// Whether one scrap suggests that another names the wrong ruler, whichever scrap is really false.
pub fn has_hinting_pair(made: Chronicle) -> Bool {
  // Otherwise, knowing how long things can last doesn't help to catch a ruler out with one scrap.
  claim result or made.puzzle.draft.grade == :easy or every scrap in made.puzzle.draft.facts {
    not is_during_a_reign(scrap, made.realm)
      or every other in made.puzzle.draft.facts { can_agree(scrap, other, made.puzzle.draft.norms) }
  }

  draft = made.puzzle.draft
  draft.grade != :easy
    and draft.facts.any(scrap => draft.facts.any(other => is_hinting_pair(scrap, other, made)))
}

spec fn is_during_a_reign(scrap: Fact, realm: Kingdom) -> Bool {
  scrap is :during(_, first, _)
    and any subject in realm.subjects { subject.kind == :reign and subject.first == first }
}

fn is_hinting_pair(scrap: Fact, other: Fact, made: Chronicle) -> Bool {
  :during(date, first, _) = scrap else return false
  reigns = made.realm.reigns()
  at = reigns.find_where(reign => reign.first == first) else return false

  // A plain "before" is only written of dates that are close, so these two point to another reign.
  reigns[at + 1..].any(later => other == :before(date, later.last))
    or reigns[..at].any(earlier => other == :before(earlier.first, date))
    or find_timeline(made.puzzle.draft.norms + [scrap, other], made.realm.years.size) is none
}
