// Searches for a puzzle: writes true statements, falsifies one, and adds evidence against it.
import random { Rng }
import ./chains { Chain, find_clashes, suspects }
import ./dice { chance, pick }
import ./evidence { exact_fact, falsify, loose_fact }
import ./facts { Fact, find_timeline, overlap }
import ./kingdom { Cast, Kingdom }
import ./puzzle { Draft, Grade, Puzzle }

data Recipe {
  cast: Cast,
  scraps: Size,
  fewest: Size,   // It takes at least this many scraps to show a contradiction.
  longest: Size,  // No chain in the key has more steps than this.
}

fn recipe_for(edit rng: Rng, grade: Grade) -> Recipe {
  match grade {
    :easy => {
      voyages = rng.below(2)
      cast = Cast { reigns: 2, voyages, buildings: 1 - voyages, events: 1 }
      Recipe { cast, scraps: 9, fewest: 2, longest: 4 }
    }
    :medium => {
      cast = Cast { reigns: 3, voyages: 1, buildings: 1, events: 1 }
      Recipe { cast, scraps: 14, fewest: 3, longest: 5 }
    }
    :hard => {
      cast = Cast { reigns: 4, voyages: 1, buildings: 1, events: 3 }
      Recipe { cast, scraps: 18, fewest: 4, longest: 7 }
    }
  }
}

// How many statements to consider before starting again with another kingdom.
const draws_per_kingdom = 150

// Whether what's checked of the draft is checked against this kingdom's own years and rules.
pub spec fn is_about(draft: Draft, realm: Kingdom) -> Bool {
  draft.truth == realm.years
    and draft.ground_rules == realm.ground_rules()
    and draft.norms == realm.norms()
}

pub fn make(edit rng: Rng, grade: Grade) -> (Kingdom, Puzzle) {
  claim result.1.draft.grade == grade and is_about(result.1.draft, result.0)

  recipe = recipe_for(edit rng, grade)
  loop {
    realm = kingdom.invent(edit rng, recipe.cast)
    draft = try_draft(edit rng, realm, grade, recipe) else continue
    fair = puzzle.certify(draft) catch flaw {
      // The search leaves this flaw until a draft is finished. Giving up any sooner would skip
      // draws, and so change the puzzles of seeds whose drafts were going to fail anyway.
      if flaw == :forbidden_rivals { continue }
      panic("made an unfair puzzle: {flaw}")
    }

    return (realm, fair)
  }
}

fn try_draft(edit rng: Rng, realm: Kingdom, grade: Grade, recipe: Recipe) -> Draft? {
  claim if result is some(draft) { draft.grade == grade and is_about(draft, realm) }

  // In an easy puzzle, two sources disagree outright, and the others decide between them.
  known = framework(edit rng, realm)
  correction = if grade == :easy { pick(edit rng, known) } else { any_fact(edit rng, realm, 0.2) }
  if grade != :easy and known.any(fact => overlap(fact, correction)) { return none }
  mistake = try falsify(edit rng, realm, correction)

  var all = try add_evidence(edit rng, realm, recipe, [mistake] + known)
  if all.all(fact => realm.find_reign_in(fact) is none) { return none }
  if has_clash([mistake] + realm.ground_rules(), all[1..], recipe.fewest - 2, realm.years.size) {
    return none
  }

  rng.shuffle(edit all)
  culprit = all.find(mistake) else panic("shuffling keeps every fact")
  (first, second) = try clearest_chains(find_clashes(all, culprit, realm.years), culprit, recipe)
  Draft {
    grade,
    facts: all,
    ground_rules: realm.ground_rules(),
    norms: realm.norms(),
    culprit,
    correction,
    truth: realm.years,
    chains: [first, second],
  }
}

fn any_fact(edit rng: Rng, realm: Kingdom, chance_of_loose: F64) -> Fact {
  if chance(edit rng, chance_of_loose) {
    loose_fact(edit rng, realm)
  } else {
    exact_fact(edit rng, realm)
  }
}

// Returns just enough exact statements to fix the year of every date.
fn framework(edit rng: Rng, realm: Kingdom) -> List<Fact> {
  // Dates are in the same group once the distance between them is known.
  var groups = List.filled_by(realm.years.size, date => date), known = List<Fact>()
  while known.size < realm.years.size - 1 {
    fact = exact_fact(edit rng, realm)
    bound = fact.bounds()[0]
    (kept, merged) = (groups[bound.from], groups[bound.to])
    if kept == merged { continue }
    groups = groups.map(group => if group == merged { kept } else { group })
    known.push(fact)
  }

  known
}

// Adds true statements that each clear a suspect, until only the first of `start`, the false one,
// is left. Then it fills the sheet with any others, so that not every overlap leads to the mistake.
fn add_evidence(edit rng: Rng, realm: Kingdom, recipe: Recipe, start: [Fact]) -> List<Fact>? {
  var all = copy start, suspect_count = try count_suspects(start, realm, recipe)
  for _ in 0..draws_per_kingdom {
    fact = any_fact(edit rng, realm, 0.75)
    if all.any(other => overlap(other, fact)) { continue }
    left = count_suspects(copy all + [fact], realm, recipe) else continue
    if left == suspect_count and suspect_count > 1 { continue }

    all.push(fact)
    suspect_count = left
    if all.size == recipe.scraps {
      return if suspect_count == 1 { all } else { none }
    }
  }

  none
}

// Returns none if a chain gives the mistake away too easily for the recipe.
fn count_suspects(all: [Fact], realm: Kingdom, recipe: Recipe) -> Size? {
  clashes = find_clashes(all, 0, realm.years)
  if clashes.any(chain => chain.scraps().size < recipe.fewest) { return none }
  suspects(clashes, all.size).size
}

// Whether `given` clashes with up to `count` of `others`. Unlike the search for chains, this sees
// the short cuts that the ground rules allow.
fn has_clash(given: [Fact], others: [Fact], count: Int, date_count: Size) -> Bool {
  if find_timeline(given, date_count) is none { return true }
  if count == 0 { return false }
  for at, other in others {
    if has_clash(given + [other], others[at + 1..], count - 1, date_count) { return true }
  }

  false
}

// Returns the shortest two chains that have only the culprit in common, the shorter one first.
fn clearest_chains(clashes: [Chain], culprit: Size, recipe: Recipe) -> (Chain, Chain)? {
  usable = clashes.filter(chain => chain.steps.size <= recipe.longest)
  var pairs = List<(Chain, Chain)>()
  for first in usable {
    for second in usable {
      is_separate = first.scraps().all(scrap => scrap == culprit or not second.relies_on(scrap))
      if is_separate and first.steps.size <= second.steps.size { pairs.push((first, second)) }
    }
  }

  pairs.min_by(((first, second)) => first.steps.size + second.steps.size)
}
