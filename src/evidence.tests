import ./kingdom { Cast, Subject, invent }

const cast = Cast { reigns: 3, voyages: 1, buildings: 1, events: 1 }

test "what's drawn is true, and exact only if that was asked for" (seed: Int) {
  var rng = random.new(seed)
  realm = invent(edit rng, cast)
  for _ in 0..10 {
    exact = exact_fact(edit rng, realm)
    loose = loose_fact(edit rng, realm)
    expect exact.is_true(realm.years) and exact.is_exact()
    expect loose.is_true(realm.years) and not loose.is_exact()
  }
}

test "a mistake isn't absurd by itself" (seed: Int) {
  var rng = random.new(seed)
  realm = invent(edit rng, cast)
  for _ in 0..10 {
    for fact in [exact_fact(edit rng, realm), loose_fact(edit rng, realm)] {
      mistake = falsify(edit rng, realm, fact) else continue
      expect facts.find_timeline(realm.ground_rules() + [mistake], realm.years.size) is not none
    }
  }
}

test "a false gap is no wider than a true one can be" {
  var rng = random.new(each(0..20))
  realm = Kingdom { name: "Ashland", subjects: [], years: [0, 400, 428] }
  expect falsify(edit rng, realm, :at_least(1, 2, 25)) is none
  if falsify(edit rng, realm, :exactly(1, 2, 28)) is some(:exactly(_, _, gap)) { expect gap < 28 }
}

test "a false voyage is no longer or shorter than a true one can be" {
  var rng = random.new(each(0..40))
  voyage = Subject { kind: :voyage, name: "the Heron", first: 1, last: 2 }
  realm = Kingdom { name: "Ashland", subjects: [voyage], years: [0, 400, 406] }
  if falsify(edit rng, realm, :exactly(1, 2, 6)) is some(:exactly(_, _, gap)) {
    expect gap is 2 | 3 | 9
  }
}

test "a false order puts nothing outside the rulers' time" {
  var rng = random.new(0)
  reign = Subject { kind: :reign, name: "King Ivo", first: 1, last: 2 }
  realm = Kingdom { name: "Ashland", subjects: [reign], years: [0, 400, 412, 404, 408] }
  expect falsify(edit rng, realm, :before(1, 3)) is none
  expect falsify(edit rng, realm, :before(4, 2)) is none
  expect falsify(edit rng, realm, :before(3, 4)) == :before(4, 3)
}

expect overlap(:exactly(1, 2, 5), :before(2, 1))
expect overlap(:exactly(1, 4, 5), :during(4, 1, 2))
expect not overlap(:exactly(1, 2, 5), :during(4, 1, 2))
expect not overlap(:dated(1, 400), :dated(2, 400))
