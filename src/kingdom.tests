const cast = Cast { reigns: 4, voyages: 1, buildings: 1, events: 3 }

fn invent_from(seed: Int) -> Kingdom {
  var rng = random.new(seed)
  invent(edit rng, cast)
}

test "a kingdom has its whole cast, with no name used twice" (seed: Int) {
  kingdom = invent_from(seed)
  expect Set.of(kingdom.subjects.map(subject => subject.name)).size == 9
  expect kingdom.reigns().size == 4 and kingdom.spans().size == 6
  expect every date in 1..kingdom.years.size { not kingdom.subjects_at(date).is_empty() }
}

test "each ruler is crowned as the last one dies, and everything happens in their time" (
  seed: Int,
) {
  kingdom = invent_from(seed)
  reigns = kingdom.reigns()
  for at in 1..reigns.size { expect reigns[at].first == reigns[at - 1].last }
  for date in 1..kingdom.years.size {
    expect Fact.during(date, reigns[0].first, reigns[3].last).is_true(kingdom.years)
  }

  expect kingdom.ground_rules().all(rule => rule.is_true(kingdom.years))
}

test "every kingdom keeps the norms" (seed: Int) {
  kingdom = invent_from(seed)
  expect kingdom.norms().all(norm => norm.is_true(kingdom.years))
}

// Returns the shortest and longest that the norms let a span be.
fn allowed_lengths(kingdom: Kingdom, span: Subject) -> (Int?, Int?) {
  allowed = List.filled_by(40, gap => gap).filter(gap => {
    facts.find_timeline(
      kingdom.norms() + [:exactly(span.first, span.last, gap)],
      kingdom.years.size,
    ) is not none
  })

  (allowed.min(), allowed.max())
}

test "the norms allow a reign 12 to 27 years, a voyage 2 to 9 and a building 6 to 20" {
  kingdom = invent_from(0)
  expect kingdom.spans().map(span => allowed_lengths(kingdom, span))
    == [(12, 27), (12, 27), (12, 27), (12, 27), (2, 9), (6, 20)]
}

test "a reign is found only in a statement that puts something during it" (seed: Int) {
  kingdom = invent_from(seed)
  expect kingdom.spans().map(span => kingdom.find_reign_in(:during(1, span.first, span.last)))
    == [0, 1, 2, 3, none, none]
  expect kingdom.find_reign_in(:exactly(1, 2, 20)) is none
}
