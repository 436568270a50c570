fn draft_from(seed: Int, grade: Grade) -> Draft {
  var rng = random.new(seed)
  make(edit rng, grade).1.draft
}

fn kind_of(fact: Fact) -> Str {
  match fact {
    :dated(_, _) => "dated"
    :exactly(_, _, _) => "exactly"
    :at_least(_, _, _) => "at least"
    :soon_after(_, _, _) => "soon after"
    :before(_, _) => "before"
    :during(_, _, _) => "during"
  }
}

test "just one scrap can be removed, with the ground rules or without" (seed: Int, grade: Grade) {
  draft = draft_from(seed, grade)
  for assumed in [draft.ground_rules, []] {
    expect find_timeline(draft.facts + assumed, draft.truth.size) is none
    for scrap in 0..draft.facts.size {
      rest = draft.facts[..scrap] + draft.facts[scrap + 1..] + assumed
      expect (find_timeline(rest, draft.truth.size) is not none) == (scrap == draft.culprit)
    }
  }
}

test "the key's two chains have only the culprit in common" (seed: Int, grade: Grade) {
  draft = draft_from(seed, grade)
  [first, second] = draft.chains else panic("expected two chains")
  expect first.scraps().filter(scrap => second.relies_on(scrap)) == [draft.culprit]
}

test "the mistake can be anywhere on the sheet, and any kind of statement" {
  drafts = List.filled_by(300, seed => draft_from(seed, :medium))
  expect Set.of(drafts.map(draft => draft.culprit)).size == 14
  expect Set.of(drafts.map(draft => kind_of(draft.facts[draft.culprit]))).size == 6
}

// Returns how a statement is worded, whichever dates it's about.
fn form_of(fact: Fact) -> Text {
  match fact {
    :exactly(_, _, gap) | :at_least(_, _, gap) | :soon_after(_, _, gap) => "{kind_of(fact)} {gap}"
    :dated(_, _) | :before(_, _) | :during(_, _, _) => kind_of(fact)
  }
}

test "on finished sheets, each form of scrap is true at least as often as it's false" {
  grade = each(Grade.all)
  var lead = Map<Text, Int>()
  for seed in 0..1000 {
    draft = draft_from(seed, grade)
    for scrap, fact in draft.facts {
      lead.get_or_insert(form_of(fact), 0) += if scrap == draft.culprit { -1 } else { 1 }
    }
  }

  expect lead.keys().filter(form => lead[form] < 0) == []
}

test "each grade has its number of scraps and years, and its cast" (seed: Int, grade: Grade) {
  var rng = random.new(seed)
  (realm, fair) = make(edit rng, grade)
  voyages = realm.subjects.count(it => it.kind == :voyage)
  buildings = realm.subjects.count(it => it.kind == :building)
  counts = (fair.draft.facts.size, realm.years.size - 1)
  match grade {
    :easy => expect counts == (9, 6) and voyages + buildings == 1
    :medium => expect counts == (14, 9) and voyages == 1 and buildings == 1
    :hard => expect counts == (18, 12) and voyages == 1 and buildings == 1
  }

  reigns = realm.reigns().map(reign => (reign.first, reign.last))
  expect fair.draft.facts.any(fact => fact is :during(_, first, last) and reigns.has((first, last)))
}

test "a limit is a multiple of five years, and an easy mistake is a wrong number" (
  seed: Int,
  grade: Grade,
) {
  draft = draft_from(seed, grade)
  for fact in draft.facts + [draft.correction] {
    if fact is :at_least(_, _, gap) { expect gap % 5 == 0 and gap >= 5 }
    if fact is :soon_after(_, _, gap) { expect gap % 5 == 0 and gap >= 10 }
  }

  if grade == :easy {
    expect draft.facts[draft.culprit] is :dated(_, _) | :exactly(_, _, _)
  }
}
