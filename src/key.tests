import ./chronicle { Seed, compose }
import ./puzzle { Grade }

test "the fullest key still has room for two lines at each stop" {
  expect stop_height_for(9, [8, 8]) >= quotation.leading() + deduction.leading()
}

test "the reasoning stays clear of the pictures, and the verdict inside its box" (
  seed: Seed,
  grade: Grade,
) {
  made = compose(seed, grade)
  room = picture_left - deduction.width("1000+") - 7 - (margin + 30)
  for sentence in made.scraps.map(scrap => scrap.sentence) + [made.correction] {
    expect pen_for_quoting(sentence).width(sentence) <= room
    expect body.width(sentence) <= right - margin - 100
  }

  for date in 1..made.realm.years.size {
    expect deduction.width("So {happenings(made.realm, date)} in 1000 or later.") <= room
  }
}

test "a very long scrap is quoted in smaller type" {
  longest = each(wording.longest_sentences)
  expect pen_for_quoting(longest).width(longest) <= reasoning_width
}
