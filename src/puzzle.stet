// A puzzle that's known to be fair. `certify` is the only way to make one, so the search that
// proposes puzzles needs no proof of its own.
import ./chains { Chain }
import ./facts { Date, Fact, compare_same_dates, distance, epoch, find_timeline, holds, overlap }

pub type Grade = easy | medium | hard

pub data Draft {
  grade: Grade,
  facts: List<Fact>,         // One for each scrap, in the sheet's order.
  ground_rules: List<Fact>,  // What a pupil may assume without being told by a scrap.
  norms: List<Fact>,         // What's true of every kingdom, though no sheet says so.
  culprit: Size,
  correction: Fact,  // What the culprit should have said.
  truth: List<Int>,
  chains: List<Chain>,
}

spec fn all_hold(facts: [Fact], years: [Int]) -> Bool {
  every fact in facts { holds(fact, years) }
}

spec fn rest_hold(facts: [Fact], removed: Int, years: [Int]) -> Bool {
  every scrap, fact in facts { scrap == removed or holds(fact, years) }
}

spec fn rest_give(facts: [Fact], removed: Int, date: Date, year: Int) -> Bool {
  every years: List<Int> {
    not rest_hold(facts, removed, years) or distance(years, epoch, date) == year
  }
}

pub spec fn can_hold(fact: Fact, norms: [Fact]) -> Bool {
  any years: List<Int> { holds(fact, years) and all_hold(norms, years) }
}

pub spec fn can_agree(a: Fact, b: Fact, ground_rules: [Fact]) -> Bool {
  any years: List<Int> {
    holds(a, years) and holds(b, years) and all_hold(ground_rules, years)
  }
}

pub spec fn three_can_agree(a: Fact, b: Fact, c: Fact, ground_rules: [Fact]) -> Bool {
  any years: List<Int> {
    holds(a, years) and holds(b, years) and holds(c, years) and all_hold(ground_rules, years)
  }
}

// Each claim takes the harder side on the ground rules: the clashes don't need them, and the
// timelines obey them.
pub type Puzzle { pub readonly draft: Draft }
  // The scraps can't all be true.
  claim every years: List<Int> { not all_hold(@draft.facts, years) }

  // Without the culprit, the rest are true of the key's timeline, and so is the correction.
  claim @draft.culprit < @draft.facts.size
  claim rest_hold(@draft.facts, @draft.culprit, @draft.truth)
  claim all_hold(@draft.ground_rules, @draft.truth) and holds(@draft.correction, @draft.truth)

  // The rest give every year on the key's timeline, so no other timeline fits them.
  claim every date, year in @draft.truth { rest_give(@draft.facts, @draft.culprit, date, year) }

  // Read by itself, the culprit could have been true of another kingdom.
  claim @draft.facts.get(@draft.culprit) is some(mistake) and can_hold(mistake, @draft.norms)

  // Above the easiest grade, no two scraps compare the same two dates.
  claim @draft.grade == :easy or every at, a in @draft.facts {
    every b in @draft.facts[..at] { not compare_same_dates(a, b) }
  }

  // Where two do, neither says "in the same year", which a mistake never says.
  claim every at, a in @draft.facts {
    every b in @draft.facts[..at] {
      not compare_same_dates(a, b) or (a is not :exactly(_, _, 0) and b is not :exactly(_, _, 0))
    }
  }

  // Nobody who blames another scrap is right too.
  claim every other in 0..@draft.facts.size {
    other == @draft.culprit or every years: List<Int> { not rest_hold(@draft.facts, other, years) }
  }

  // Above the easiest grade, no two scraps clash by themselves.
  claim @draft.grade == :easy or every a in @draft.facts {
    every b in @draft.facts { can_agree(a, b, @draft.ground_rules) }
  }

  // At the hardest grade, no three do.
  claim @draft.grade != :hard or every a in @draft.facts {
    every b in @draft.facts {
      every c in @draft.facts { three_can_agree(a, b, c, @draft.ground_rules) }
    }
  }

  // No timeline fits all the scraps of a chain in the key.
  claim every chain in @draft.chains { cannot_hold(chain, @draft.facts) }

  // The key has two chains. The culprit is in both, and no other scrap is.
  claim @draft.chains.size == 2 and every scrap in 0..@draft.facts.size {
    (quotes(@draft.chains[0], scrap) and quotes(@draft.chains[1], scrap))
      == (scrap == @draft.culprit)
  }

spec fn quotes(chain: Chain, scrap: Size) -> Bool {
  any step in chain.steps { step.scrap == scrap }
}

spec fn cannot_hold(chain: Chain, facts: [Fact]) -> Bool {
  every years: List<Int> {
    any step in chain.steps {
      step.scrap < facts.size and not holds(facts[step.scrap], years)
    }
  }
}

// Why a draft is refused. weakness.stet explains how the last two differ from a ruler hint.
pub type Flaw =
  | wrong_timeline
  | no_clash
  | other_suspect
  | not_two_chains
  | pair_clashes
  | three_clash
  | open_year
  | breaks_norms      // The false scrap couldn't be true of any kingdom, even by itself.
  | forbidden_rivals  // Two scraps compare the same two dates, in a way that shows which is false.

pub fn certify(draft: Draft) -> Puzzle {
  claim if succeeds { result.draft == draft }

  if not has_true_timeline(draft) { fail Flaw.wrong_timeline }
  if draft.chains.is_empty() { fail Flaw.no_clash }
  if not draft.chains.all(chain => chain.is_clash(draft.facts)) { fail Flaw.no_clash }

  for other in 0..draft.facts.size {
    is_cleared = draft.chains.any(chain => not chain.relies_on(other))
    if other != draft.culprit and not is_cleared { fail Flaw.other_suspect }
  }

  if draft.chains.size != 2 { fail Flaw.not_two_chains }

  // The key's timeline fits any scraps that leave out the culprit, so only the others are tried.
  mistake = draft.facts[draft.culprit]
  if draft.grade != :easy and not agrees_with_any_one(mistake, draft) { fail Flaw.pair_clashes }
  if draft.grade == :hard and not agrees_with_any_two(mistake, draft) { fail Flaw.three_clash }

  if not keeps_norms(mistake, draft.norms, draft.truth.size) { fail Flaw.breaks_norms }
  if not gives_every_year(draft) { fail Flaw.open_year }
  if has_forbidden_rivals(draft) { fail Flaw.forbidden_rivals }
  Puzzle { draft }
}

fn has_forbidden_rivals(draft: Draft) -> Bool {
  claim result or every at, a in draft.facts {
    every b in draft.facts[..at] {
      not compare_same_dates(a, b)
        or (draft.grade == :easy and a is not :exactly(_, _, 0) and b is not :exactly(_, _, 0))
    }
  }

  for at, a in draft.facts {
    if draft.facts[..at].any(b => are_forbidden_rivals(a, b, draft.grade)) { return true }
  }

  false
}

// Whether a pupil could tell which of two scraps is false without doing any sums.
fn are_forbidden_rivals(a: Fact, b: Fact, grade: Grade) -> Bool {
  // Above the easy grade, only a wrong ruler makes two scraps overlap. An easy puzzle always has
  // two that do, and "in the same year" is never the false one.
  overlap(a, b) and (grade != :easy or a is :exactly(_, _, 0) or b is :exactly(_, _, 0))
}

fn keeps_norms(fact: Fact, norms: [Fact], date_count: Size) -> Bool {
  claim if result { can_hold(fact, norms) }

  find_timeline(norms + [fact], date_count) is not none
}

fn has_true_timeline(draft: Draft) -> Bool {
  claim if result {
    draft.culprit < draft.facts.size
      and rest_hold(draft.facts, draft.culprit, draft.truth)
      and all_hold(draft.ground_rules, draft.truth)
      and holds(draft.correction, draft.truth)
  }

  for scrap, fact in draft.facts {
    if scrap != draft.culprit and not fact.is_true(draft.truth) { return false }
  }

  draft.culprit < draft.facts.size
    and draft.correction.is_true(draft.truth)
    and draft.ground_rules.all(rule => rule.is_true(draft.truth))
}

// Whether exact statements, other than the culprit, lead from year 0 to every date.
fn gives_every_year(draft: Draft) -> Bool {
  claim if result and rest_hold(draft.facts, draft.culprit, draft.truth) {
    every date, year in draft.truth { rest_give(draft.facts, draft.culprit, date, year) }
  }

  if draft.truth.get(epoch) != 0 { return false }
  var is_given = List.filled_by(draft.truth.size, date => date == epoch)
  for _ in draft.truth {
    invariant gives_those(draft, is_given)

    for scrap, fact in draft.facts {
      (a, b) = fact.exact_ends() else continue
      if scrap != draft.culprit and (is_given[a] or is_given[b]) {
        is_given[a] = true
        is_given[b] = true
      }
    }
  }

  not is_given.has(false)
}

spec fn gives_those(draft: Draft, is_given: [Bool]) -> Bool {
  is_given.size == draft.truth.size
    and if rest_hold(draft.facts, draft.culprit, draft.truth) {
      every date, year in draft.truth {
        not is_given[date] or rest_give(draft.facts, draft.culprit, date, year)
      }
    }
}

fn agrees_with_any_one(mistake: Fact, draft: Draft) -> Bool {
  claim if result {
    every a in draft.facts { can_agree(mistake, a, draft.ground_rules) }
  }

  draft.facts.all(a => three_agree(mistake, a, a, draft))
}

fn agrees_with_any_two(mistake: Fact, draft: Draft) -> Bool {
  claim if result {
    every at, a in draft.facts {
      every b in draft.facts[..at + 1] { three_can_agree(mistake, a, b, draft.ground_rules) }
    }
  }

  for at, a in draft.facts {
    if not draft.facts[..at + 1].all(b => three_agree(mistake, a, b, draft)) { return false }
  }

  true
}

fn three_agree(a: Fact, b: Fact, c: Fact, draft: Draft) -> Bool {
  claim if result { three_can_agree(a, b, c, draft.ground_rules) }

  find_timeline(draft.ground_rules + [a, b, c], draft.truth.size) is not none
}
