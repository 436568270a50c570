fn draft_from(seed: Int, grade: Grade) -> Draft {
  var rng = random.new(seed)
  make(edit rng, grade).1.draft
}

fn kind_of(fact: Fact) -> Str {
  match fact {
    :dated(_, _) => "dated"
    :exactly(_, _, _) => "exactly"
    :at_least(_, _, _) => "at least"
    :soon_after(_, _, _) => "soon after"
    :before(_, _) => "before"
    :during(_, _, _) => "during"
  }
}

test "just one scrap can be removed, with the ground rules or without" (seed: Int, grade: Grade) {
  draft = draft_from(seed, grade)
  for assumed in [draft.ground_rules, []] {
    expect find_timeline(draft.facts + assumed, draft.truth.size) is none
    for scrap in 0..draft.facts.size {
      rest = draft.facts[..scrap] + draft.facts[scrap + 1..] + assumed
      expect (find_timeline(rest, draft.truth.size) is not none) == (scrap == draft.culprit)
    }
  }
}

test "the key's two chains have only the culprit in common" (seed: Int, grade: Grade) {
  draft = draft_from(seed, grade)
  [first, second] = draft.chains else panic("expected two chains")
  expect first.scraps().filter(scrap => second.relies_on(scrap)) == [draft.culprit]
}

test "the mistake can be anywhere on the sheet, and any kind of statement" {
  drafts = List.filled_by(300, seed => draft_from(seed, :medium))
  expect Set.of(drafts.map(draft => draft.culprit)).size == 14
  expect Set.of(drafts.map(draft => kind_of(draft.facts[draft.culprit]))).size == 6
}

// Returns how a statement is worded, whichever dates it's about.
fn form_of(fact: Fact) -> Text {
  match fact {
    :exactly(_, _, gap) | :at_least(_, _, gap) | :soon_after(_, _, gap) => "{kind_of(fact)} {gap}"
    :dated(_, _) | :before(_, _) | :during(_, _, _) => kind_of(fact)
  }
}

test "on finished sheets, each form of scrap is true at least as often as it's false" {
  grade = each(Grade.all)
  var lead = Map<Text, Int>()
  for seed in 0..1000 {
    draft = draft_from(seed, grade)
    for scrap, fact in draft.facts {
      lead.get_or_insert(form_of(fact), 0) += if scrap == draft.culprit { -1 } else { 1 }
    }
  }

  expect lead.keys().filter(form => lead[form] < 0) == []
}
