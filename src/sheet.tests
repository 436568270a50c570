import ./chronicle { Seed, compose }
import ./puzzle { Grade }

test "every sentence fits on its scrap" (seed: Seed, grade: Grade) {
  scraps = compose(seed, grade).scraps
  layout = layout_for(scraps.size)
  for scrap in scraps {
    expect Pen { size: layout.size }.wrap(scrap.sentence, text_width).size <= layout.room()
  }
}

test "the longest sentence that there could be fits too" {
  longest = "Harnmere Minster was finished before Queen Sunniva was crowned, but by twenty-five years at most."
  layout = layout_for(each(9, 14, 18))
  expect Pen { size: layout.size }.wrap(longest, text_width).size <= layout.room()
}

test "the sheet is the same whatever the true years are" (seed: Seed, grade: Grade) {
  chronicle = compose(seed, grade)
  expect draw(Kingdom { ..chronicle.realm, years: [] }, chronicle.scraps, "")
    == draw(chronicle.realm, chronicle.scraps, "")
}
