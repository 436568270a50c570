import ./chronicle { Seed, compose }
import ./key
import ./printed { Mark, marks }
import ./puzzle { Grade }
import ./sheet

fn written(name: Str) -> Mark { marks(draw(0, 0, name).text(), "text")[0] }

// Returns the size of the type, and the length that the name is made to have, if there is one.
fn fit(name: Str) -> (Int, Text?) {
  it = written(name)
  (it.number("font-size"), it.attributes.get("textLength"))
}

test fit {
  "Ada"                                     => (15, none)
  "é".repeat(30)                            => (15, none)
  "Maximiliana Featherstonehaugh-Wentworth" => (13, none)
  "Александра Константиновна Щербакова-Ли"  => (10, none)
  "W".repeat(20)                            => (12, none)
  "王".repeat(20)                           => (12, none)
  "W".repeat(40)                            => (9, "256")
  "😀".repeat(40)                           => (9, "256")
  "\u{fdfd}".repeat(3)                      => (9, "256")
}

expect written(`<b>Tom  & Tim</b>`).words == "&lt;b&gt;Tom  &amp; Tim&lt;/b&gt;"

test "any name is one element, in type that can be read" (name: Text) {
  expect draw(0, 0, name).text().count("<") == 2
  expect 9 <= written(name.replace("\n", "")).number("font-size") <= 15
}

test "a pupil's sheet and key have their name, and are otherwise the usual ones" (
  seed: Seed,
  grade: Grade,
) {
  made = compose(seed, grade)
  for (named, plain) in [
    (sheet.draw(made.handout(), name: "Zoë"), sheet.draw(made.handout()).xml()),
    (key.draw(made, "Zoë"), key.draw(made).xml()),
  ] {
    lines = named.text().lines()
    expect lines.count(line => line.ends_with(">Zoë</text>")) == 1
    expect lines.filter(line => not line.ends_with(">Zoë</text>")) == plain.lines()
  }
}
