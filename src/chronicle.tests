import ./facts { overlap }

test "a seed and a grade always give the same chronicle" (seed: Seed, grade: Grade) {
  expect compose(seed, grade) == compose(seed, grade)
}

test "no two scraps share a letter, a sentence, a source or an aside" (seed: Seed, grade: Grade) {
  chronicle = compose(seed, grade)
  scraps = chronicle.scraps
  parts = scraps.flat_map(scrap => [scrap.letter, scrap.sentence, scrap.source])
    + scraps.filter_map(scrap => scrap.aside)
  expect Set.of(parts).size == parts.size
  expect chronicle.correction != scraps[chronicle.culprit()].sentence
}

test "different seeds give different puzzles" {
  grade = each(Grade.all)
  chronicles = List.filled_by(50, seed => compose(seed, grade))
  expect Set.of(chronicles.map(made => copy made.truth())).size == 50
}

test "a seed's puzzles at different grades share a kingdom's name or first year only by chance" {
  (a, b) = each((Grade.easy, Grade.medium), (Grade.easy, Grade.hard), (Grade.medium, Grade.hard))
  pairs = List.filled_by(200, seed => (compose(seed, a).realm, compose(seed, b).realm))
  expect pairs.count(((x, y)) => x.name == y.name) <= 10
  expect pairs.count(((x, y)) => x.years[1] == y.years[1]) <= 3
}

// Returns what a pupil could notice about a scrap without reading its dates.
fn looks_of(scrap: Scrap) -> List<Text> {
  [scrap.letter, scrap.source, if scrap.aside is none { "no aside" } else { "an aside" }]
}

test "no letter, source or lack of an aside is the mistake twice or half as often as by chance" {
  grade = each(Grade.all)
  var seen = Map<Text, Int>(), false_ones = Map<Text, Int>(), scrap_count = 0
  for seed in 0..1500 {
    made = compose(seed, grade)
    scrap_count = made.scraps.size
    for look in made.scraps.flat_map(scrap => looks_of(scrap)) { seen.increment(look) }
    for look in looks_of(made.scraps[made.culprit()]) { false_ones.increment(look) }
  }

  // The extra five allow for a look that's too rare to judge.
  for look, count in seen {
    (expected, found) = (count / scrap_count, false_ones.get(look) else 0)
    expect found <= 2 * expected + 5 and expected <= 2 * found + 5
  }
}

fn words_of(scrap: Scrap) -> Set<Text> {
  Set.of(scrap.sentence.lower_ascii().words().map(word => Text(word.trim_chars(punctuation))))
}

const punctuation = ascii_set(",.")

test "where two easy scraps compare the same two dates, no word tells which is false" {
  var in_true = Map<Text, Int>(), in_false = Map<Text, Int>()
  for seed in 0..4000 {
    made = compose(seed, :easy)
    (facts, culprit) = (made.facts(), made.culprit())
    for at, fact in facts {
      if at == culprit or not overlap(fact, facts[culprit]) { continue }
      (right, wrong) = (words_of(made.scraps[at]), words_of(made.scraps[culprit]))
      for word in right.difference(wrong) { in_true.increment(word) }
      for word in wrong.difference(right) { in_false.increment(word) }
    }
  }

  // Calendar years don't count, and the extra five allow for a word that's too rare to judge.
  expect in_true.size > 100
  clues = Set.of(in_true.keys() + in_false.keys()).keys().filter(word => {
    (truths, mistakes) = (in_true.get(word) else 0, in_false.get(word) else 0)
    word.to_int() is none and max(truths, mistakes) > 2 * min(truths, mistakes) + 5
  })

  expect clues == []
}
