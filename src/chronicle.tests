test "a seed and a grade always give the same chronicle" (seed: Seed, grade: Grade) {
  expect compose(seed, grade) == compose(seed, grade)
}

test "no two scraps share a letter, a sentence, a source or an aside" (seed: Seed, grade: Grade) {
  chronicle = compose(seed, grade)
  scraps = chronicle.scraps
  parts = scraps.flat_map(scrap => [scrap.letter, scrap.sentence, scrap.source])
    + scraps.filter_map(scrap => scrap.aside)
  expect Set.of(parts).size == parts.size
  expect chronicle.correction != scraps[chronicle.puzzle.draft.culprit].sentence
}

test "different seeds give different puzzles" {
  grade = each(Grade.all)
  expect Set.of(List.filled_by(50, seed => compose(seed, grade).puzzle.draft.truth)).size == 50
}
