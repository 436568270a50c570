import ./chronicle { Seed, compose }
import ./printed { blamed_in, correction_in, groups, marks, texts, ungrouped }
import ./puzzle { Grade }

// Returns the labels of a sheet's blanks, as they're laid out.
fn blanks_on(page: Str) -> List<List<Text>> {
  marks(ungrouped(page), "text")
    .filter(it => 940 < it.number("y") < 1040 and it.words != "to")
    .sorted_by(it => (it.number("y"), it.number("x")))
    .chunks_by(it => it.number("y"))
    .map(row => row.map(it => it.words))
}

test "a pupil's answers are those of their key, laid out as their sheet's blanks are" (
  seed: Seed,
  grade: Grade,
) {
  made = compose(seed, grade)
  key_page = key.draw(made).xml()
  years = Map.of(groups(key_page, "subject"), row => (texts(row)[0], texts(row)[1..].join(" to ")))
  chains = groups(key_page, "chain").map(chain => texts(chain)[0].replace("scraps ", ""))
  blanks = blanks_on(sheet.draw(made.handout()).xml())
  expected: List<Text> = [
    "Ada",
    "{capitalized(grade.name)} puzzle no. {seed}",
    "Mistake: {blamed_in(key_page)}",
    "It should say",
    correction_in(key_page),
    chains[0],
    chains[1],
  ]
  [entry] = groups(draw([Seat { name: "Ada", made }], "")[0].text(), "pupil")
    else panic("one pupil has one entry")
  expect texts(entry)[..expected.size] == expected

  rows = marks(entry, "text")[expected.size..]
    .sorted_by(it => (it.number("y"), it.number("x")))
    .chunks_by(it => it.number("y"))
    .map(row => row.map(it => it.words))
  expect rows == blanks.map(row => row.flat_map(label => [label, years[label]]))
}

test "the pupils are in order, with ten on every page but the last" {
  (count, expected) = each((1, "1"), (10, "10"), (11, "10 1"), (29, "10 10 9"))
  seats = List.filled_by(count, at => Seat { name: "P{at}", made: compose(at, :hard) })
  pages = draw(seats, "class no. 7").map(page => Text(page.text()))
  expect pages.map(page => "{groups(page, "pupil").size}").join(" ") == expected
  expect pages.flat_map(page => groups(page, "pupil")).map(entry => texts(entry)[..2].join(", "))
    == List.filled_by(count, at => "P{at}, Hard puzzle no. {at}")
  for at, page in pages {
    expect texts(ungrouped(page))
      == ["Answers to the One Mistake", "Class no. 7, page {at + 1} of {pages.size}"]
  }
}

test "the longest correction and the longest chain that there could be fit" {
  expect body.width(each(wording.longest_sentences)) <= right - years_left
  expect body.width("Chain 2: M, A, D, G, H, K, N") < years_left - margin
}
