import ./chains { find_clashes }

const truth: List<Int> = [0, 400, 410, 420, 405, 415]

// The first fact is the false one.
fn draft_of(grade: Grade, facts: [Fact]) -> Draft {
  Draft {
    grade,
    facts,
    ground_rules: [:before(1, 3)],
    norms: [:during(2, 1, 3)],
    culprit: 0,
    correction: :exactly(1, 2, 10),
    truth,
    chains: find_clashes(facts, 0, truth).first_items(2),
  }
}

// The first makes a chain of four with the next three, and another with the last three.
const fair: List<Fact> = [
  :exactly(1, 2, 14),
  :dated(1, 400),
  :dated(4, 405),
  :exactly(4, 2, 5),
  :exactly(2, 3, 10),
  :exactly(1, 5, 15),
  :exactly(5, 3, 5),
]

test "a puzzle with two separate chains is accepted" {
  expect certify(draft_of(each(Grade.all), fair)).draft.facts == fair
}

test "a puzzle is refused if another scrap could be blamed" {
  expect certify(draft_of(:easy, fair[..4])) fails :other_suspect
}

test "a puzzle is refused unless its key has two chains that share only the culprit" {
  draft = draft_of(each(Grade.all), fair)
  [first, second] = draft.chains else panic("expected two chains")
  expect certify(Draft { ..draft, chains: [] }) fails :no_clash
  expect certify(Draft { ..draft, chains: [first] }) fails :other_suspect
  expect certify(Draft { ..draft, chains: [first, first] }) fails :other_suspect
  expect certify(Draft { ..draft, chains: [first, second, first] }) fails :not_two_chains
}

test "a puzzle is refused if nothing clashes" {
  expect certify(draft_of(:easy, fair[..2])) fails :no_clash
  expect certify(Draft {
    ..draft_of(:easy, fair),
    facts: [:exactly(1, 2, 10)] + fair[1..],
  }) fails :no_clash
}

test "a puzzle is refused if its key is wrong" {
  draft = draft_of(:easy, fair)
  expect certify(Draft { ..draft, culprit: each(1, fair.size) }) fails :wrong_timeline
  expect certify(Draft { ..draft, truth: [0, 400, 410, 421, 405, 415] }) fails :wrong_timeline
  expect certify(Draft { ..draft, correction: :exactly(1, 2, 11) }) fails :wrong_timeline
  expect certify(Draft { ..draft, ground_rules: [:before(3, 1)] }) fails :wrong_timeline
}

test "a puzzle is refused if no kingdom could be as its false scrap says" {
  draft = draft_of(each(Grade.all), fair)
  expect certify(Draft { ..draft, norms: [:soon_after(1, 2, 14)] }).draft.facts == fair
  expect certify(Draft { ..draft, norms: [:soon_after(1, 2, 13)] }) fails :breaks_norms
}

test "a puzzle is refused unless the true scraps give every year" {
  draft = draft_of(each(Grade.all), fair)
  unmentioned = Draft { ..draft, truth: truth + [425] }
  expect certify(unmentioned) fails :open_year
  expect certify(Draft { ..unmentioned, facts: fair + [:at_least(3, 6, 5)] }) fails :open_year
  expect certify(Draft { ..unmentioned, facts: fair + [:exactly(3, 6, 5)] }) succeeds

  // These two are tied to each other, but not to the calendar.
  adrift = Draft { ..draft, truth: truth + [425, 426], facts: fair + [:exactly(6, 7, 1)] }
  expect certify(adrift) fails :open_year
}

test "a puzzle is refused if its key counts from another year than 0" {
  expect certify(Draft {
    ..draft_of(:easy, fair),
    truth: truth.map(year => year + 1),
  }) fails :open_year
}

test "the culprit doesn't count towards giving a year" {
  draft = draft_of(:easy, fair[..4] + fair[5..6])
  expect not gives_every_year(Draft { ..draft, facts: [:exactly(2, 3, 14)] + draft.facts[1..] })
  expect gives_every_year(Draft { ..draft, facts: draft.facts + [:exactly(2, 3, 10)] })
}

test "only the easiest grade may have two scraps that clash" {
  direct = fair + [:exactly(1, 2, 10)]
  expect certify(draft_of(:easy, direct)).draft.facts == direct
  expect certify(draft_of(each(:medium, :hard), direct)) fails :pair_clashes
}

test "only the easiest grade may have two scraps that compare the same two dates" {
  rival = each(
    Fact.before(1, 2),
    Fact.dated(4, 405),
    Fact.at_least(2, 3, 5),
    Fact.soon_after(1, 5, 20),
    Fact.during(4, 1, 2),
    Fact.during(5, 2, 3),
  )
  draft = Draft { ..draft_of(:easy, fair), facts: fair + [rival] }
  expect certify(draft) succeeds
  expect certify(Draft { ..draft, grade: :medium }) fails :forbidden_rivals
}

test "a scrap may say that two dates are in the same year, unless another compares them too" {
  draft = Draft { ..draft_of(each(Grade.all), fair), truth: truth + [420] }
  same_year = Fact.exactly(3, 6, 0)
  expect certify(Draft { ..draft, facts: fair + [same_year] }) succeeds

  rival = each(Fact.during(6, 2, 3), Fact.exactly(6, 3, 0))
  expect certify(Draft { ..draft, facts: fair + [same_year, rival] }) fails :forbidden_rivals
  expect certify(Draft { ..draft, facts: fair + [rival, same_year] }) fails :forbidden_rivals
}

test "two scraps count as a clash even if it takes a ground rule to see it" {
  // With date 3 after date 1, date 2 can't be both 25 years before date 1 and 10 before date 3.
  expect certify(draft_of(:medium, [:exactly(2, 1, 25)] + fair[1..])) fails :pair_clashes
}

test "only the hardest grade is refused if three scraps clash" {
  at = each(2..=fair.size)
  short = fair[..at] + [:dated(2, 410)] + fair[at..]
  chains = find_clashes(short, 0, truth).filter(chain => chain.steps.size == 4)
  expect certify(Draft { ..draft_of(each(:easy, :medium), short), chains }) succeeds
  expect certify(Draft { ..draft_of(:hard, short), chains }) fails :three_clash
}

test "three scraps count as a clash even if it takes a ground rule to see it" {
  // The first three scraps put date 2 in 404 and date 4 in 405.
  draft = draft_of(:hard, [:exactly(1, 2, 4)] + fair[1..])
  expect certify(draft) succeeds
  expect certify(Draft { ..draft, ground_rules: [:before(4, 2)] }) fails :three_clash
}
