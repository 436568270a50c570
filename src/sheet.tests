import ./chronicle { Seed, compose }
import ./printed { black, groups, marks, texts, ungrouped }
import ./puzzle { Grade }

test "every sentence fits on its scrap" (seed: Seed, grade: Grade) {
  scraps = compose(seed, grade).scraps
  layout = layout_for(scraps.size)
  for scrap in scraps {
    expect Pen { size: layout.size }.wrap(scrap.sentence, text_width).size <= layout.room()
  }
}

test "the longest sentence that there could be fits on a scrap" {
  longest = each(wording.longest_sentences)
  layout = layout_for(each(9, 14, 18))
  expect Pen { size: layout.size }.wrap(longest, text_width).size <= layout.room()
}

test "the sheet is the same whatever the true years are" (seed: Seed, grade: Grade) {
  made = compose(seed, grade)
  undated = Kingdom { ..made.realm, years: [] }
  expect draw(Handout { ..made.handout(), realm: undated }).xml() == draw(made.handout()).xml()
}

// The rules for counting are spelled out here because they have to say what `facts.holds` does.
// Listing every word also shows that there's no hint of the answer.
test "around its scraps, a sheet says just this" (seed: Seed, grade: Grade) {
  made = compose(seed, grade)
  realm = made.realm
  rulers = realm.reigns().sorted_by(reign => realm.years[reign.first]).map(reign => reign.name)
  blanks =
    realm.subjects.map(it => capitalized(it.name) + if it.kind is :event(_) { "" } else { " to" })
  expected: List<Text> = [
    "The Historian’s One Mistake",
    "Scraps from the Chronicle of {realm.name}",
    "A historian copied out these {made.scraps.size} scraps, and made one mistake.",
    "They cannot all be true, but take away the right one and the rest agree. Which is it?",
    "Look for chains of scraps whose dates clash. The mistake is in every one.",
    "You may trust this",
    "The rulers were {rulers.join(", then ")}.",
    "Each new ruler was crowned in the year that the last one died.",
    "Count in whole years: ten years after 400 is 410, and a reign from 400 to 410 lasts ten years.",
    "“During” includes the first year and the last.",
    "“Before” and “after” never mean in the same year.",
    "Once you have found it, the other scraps will give you every one of these years.",
    blanks.join(" "),
    "The mistake is scrap because",
    "Name",
    "{capitalized(grade.name)} puzzle no. {seed}",
  ]
  expect texts(ungrouped(draw(made.handout()).xml())).join(" ") == expected.join(" ")
}

test "each scrap is printed whole, under the next letter, with nothing added" (
  seed: Seed,
  grade: Grade,
) {
  made = compose(seed, grade)
  drawn = groups(draw(made.handout()).xml(), "scrap")
  expect drawn.size == made.scraps.size
  for at, scrap in made.scraps {
    expect scrap.letter == "ABCDEFGHIJKLMNOPQR"[at..at + 1]
    expect texts(drawn[at], black).join(" ") == scrap.sentence

    // An aside is left out if there's no room for it.
    aside = texts(drawn[at], "italic")
    expect aside.is_empty() or aside.join(" ") == scrap.aside
    expected = [scrap.letter, scrap.sentence] + aside + ["— {scrap.source}"]
    expect texts(drawn[at]).join(" ") == expected.join(" ")
  }
}

// Returns the words and the blanks on the same line as `name`, from left to right.
fn line_with(page: Str, name: Str) -> Text {
  words = marks(page, "text")
  y = (words.first_where(it => it.words == name) else panic("no blank for {name}")).number("y")
  written = words.filter(it => it.number("y") == y).map(it => (it.number("x"), it.words))
  blanks = marks(page, "line")
    .filter(it => it.number("y1") == it.number("y2") and 0 <= it.number("y1") - y <= 4)
    .filter(it => it.number("x2") - it.number("x1") >= 30)
    .map(it => (it.number("x1"), Text("___")))
  (written + blanks).sorted().map(it => it.1).join(" ")
}

test "an event has one blank, and anything that lasts has two" (seed: Seed, grade: Grade) {
  made = compose(seed, grade)
  page = ungrouped(draw(made.handout()).xml())
  for row in made.realm.subjects.chunks(3) {
    expected = row.map(it => {
      capitalized(it.name) + if it.kind is :event(_) { " ___" } else { " ___ to ___" }
    })

    expect line_with(page, capitalized(row[0].name)) == expected.join(" ")
  }
}

test "a start adds just its year and the words about it" (seed: Seed, grade: Grade) {
  made = compose(seed, grade)
  plain = draw(made.handout()).xml().lines().map(line => Text(line))
  page = draw(made.handout(), 123).xml()
  added = page.lines().filter(line => not plain.has(line))
  expect page.lines().filter(line => plain.has(line)).join("\n") == plain.join("\n")
  expect added.map(line => texts(line)) == [["One year is filled in. You may trust it."], ["123"]]
}
