import ./kingdom { Cast, Subject, invent }

const cast = Cast { reigns: 3, voyages: 1, buildings: 1, events: 1 }

test "what's drawn is true, and exact only if that was asked for" (seed: Int) {
  var rng = random.new(seed)
  realm = invent(edit rng, cast)
  for _ in 0..10 {
    exact = exact_fact(edit rng, realm)
    loose = loose_fact(edit rng, realm)
    expect exact.is_true(realm.years) and exact.is_exact()
    expect loose.is_true(realm.years) and not loose.is_exact()
  }
}

test "a mistake isn't absurd by itself" (seed: Int) {
  var rng = random.new(seed)
  realm = invent(edit rng, cast)
  for _ in 0..10 {
    for fact in [exact_fact(edit rng, realm), loose_fact(edit rng, realm)] {
      mistake = falsify(edit rng, realm, fact) else continue
      expect facts.find_timeline(realm.ground_rules() + [mistake], realm.years.size) is not none
    }
  }
}

// A sheet has at least eight true scraps to its false one. A statement that's the mistake only a
// few times in all these kingdoms may outnumber its true uses by chance.
test "whatever a mistake says of whichever dates, true statements say it at least as often" {
  chosen = each(
    Cast { reigns: 2, voyages: 1, buildings: 1, events: 1 },
    Cast { reigns: 4, voyages: 1, buildings: 1, events: 3 },
  )
  var rng = random.new(0), truths = Map<Fact, Int>(), mistakes = Map<Fact, Int>()
  for _ in 0..20_000 {
    realm = invent(edit rng, chosen)
    for _ in 0..8 {
      truths.increment(exact_fact(edit rng, realm))
      truths.increment(loose_fact(edit rng, realm))
    }

    for fact in [exact_fact(edit rng, realm), loose_fact(edit rng, realm)] {
      // A pupil can't know when a kingdom lived, so no calendar year is a clue.
      if fact is :dated(_, _) { continue }
      mistakes.increment(falsify(edit rng, realm, fact) else continue)
    }
  }

  expect mistakes.size > 500
  for fact, count in mistakes {
    if count >= 5 { expect count <= (truths.get(fact) else 0) }
  }
}

const rulers: List<Subject> = [
  Subject { kind: :reign, name: "King Ivo", first: 3, last: 4 },
  Subject { kind: :reign, name: "Queen Una", first: 4, last: 5 },
]

test "a false gap is no wider than a true one can be" {
  var rng = random.new(each(0..20))
  realm = Kingdom { name: "Ashland", subjects: rulers, years: [0, 400, 428, 390, 415, 440] }
  expect falsify(edit rng, realm, :at_least(1, 2, 25)) is none
  if falsify(edit rng, realm, :exactly(1, 2, 28)) is some(:exactly(_, _, gap)) { expect gap < 28 }
}

test "a false voyage is no longer or shorter than a true one can be" {
  var rng = random.new(each(0..40))
  voyage = Subject { kind: :voyage, name: "the Heron", first: 1, last: 2 }
  realm = Kingdom {
    name: "Ashland",
    subjects: rulers + [voyage],
    years: [0, 400, 406, 390, 415, 440],
  }

  if falsify(edit rng, realm, :exactly(1, 2, 6)) is some(:exactly(_, _, gap)) {
    expect gap is 2 | 3 | 9
  }
}

test "a false order puts nothing outside the rulers' time" {
  var rng = random.new(0)
  reign = Subject { kind: :reign, name: "King Ivo", first: 1, last: 2 }
  realm = Kingdom { name: "Ashland", subjects: [reign], years: [0, 400, 412, 404, 408] }
  expect falsify(edit rng, realm, :before(1, 3)) is none
  expect falsify(edit rng, realm, :before(4, 2)) is none
  expect falsify(edit rng, realm, :before(3, 4)) == :before(4, 3)
}

const two_reigns = Kingdom {
  name: "Ashland",
  subjects: [
    Subject { kind: :reign, name: "King Ivo", first: 1, last: 2 },
    Subject { kind: :reign, name: "Queen Una", first: 2, last: 3 },
    Subject { kind: :voyage, name: "the Heron", first: 4, last: 5 },
    Subject { kind: :event(:flood), name: "The flood", first: 6, last: 6 },
    Subject { kind: :event(:comet), name: "The comet", first: 7, last: 7 },
  ],
  years: [0, 400, 413, 427, 404, 408, 400, 427],
}

// Returns the numbers of years that false versions of the statement give, from the smallest up.
fn false_gaps(fact: Fact) -> List<Int> {
  var rng = random.new(0), gaps = Set<Int>()
  for _ in 0..300 {
    mistake = falsify(edit rng, two_reigns, fact) else continue
    if mistake is :exactly(_, _, gap) | :soon_after(_, _, gap) { gaps.add(gap) }
  }

  gaps.keys().sorted()
}

test "a mistake never says five years at most, since no true scrap does" {
  expect false_gaps(:soon_after(6, 2, 15)) == []
  expect false_gaps(:soon_after(5, 7, 20)) == [10]
}

test "a mistake leaves twelve years for each of two reigns" {
  expect false_gaps(:exactly(1, 3, 27)).min() is some(24..=30)
}

test "a false gap puts nothing outside the rulers' time" {
  expect false_gaps(each(Fact.exactly(6, 1, 0), Fact.exactly(3, 7, 0))) == []
}

test "a false gap leaves time for a voyage to begin after the first crowning" {
  expect false_gaps(:exactly(1, 5, 8)).min() is some(2..=30)
}
