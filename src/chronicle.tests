test "a seed and a grade always give the same chronicle" (seed: Seed, grade: Grade) {
  expect compose(seed, grade) == compose(seed, grade)
}

test "no two scraps share a letter, a sentence, a source or an aside" (seed: Seed, grade: Grade) {
  chronicle = compose(seed, grade)
  scraps = chronicle.scraps
  parts = scraps.flat_map(scrap => [scrap.letter, scrap.sentence, scrap.source])
    + scraps.filter_map(scrap => scrap.aside)
  expect Set.of(parts).size == parts.size
  expect chronicle.correction != scraps[chronicle.puzzle.draft.culprit].sentence
}

test "different seeds give different puzzles" {
  grade = each(Grade.all)
  expect Set.of(List.filled_by(50, seed => compose(seed, grade).puzzle.draft.truth)).size == 50
}

// A teacher may ask for a key long after printing its sheet, so a number has to keep its puzzle.
test "puzzle no. 7 is still the same" {
  expect false_sentence(:easy) == "Queen Jessa died in the year 526."
  expect false_sentence(:medium)
    == "Fourteen years after the earth shook, Galwick Castle was finished."
  expect false_sentence(:hard) == "Queen Petra was crowned in the year 658."
}

fn false_sentence(grade: Grade) -> Text {
  made = compose(7, grade)
  made.scraps[made.puzzle.draft.culprit].sentence
}
