import ./english { understand, unlimited, year_zero }
import ./facts { Bound }

const realm = Kingdom {
  name: "Ashland",
  subjects: [
    Subject { kind: :reign, name: "King Ivo", first: 1, last: 2 },
    Subject { kind: :reign, name: "Queen Una", first: 2, last: 3 },
    Subject { kind: :voyage, name: "the Heron", first: 4, last: 5 },
    Subject { kind: :building, name: "Elmby Abbey", first: 6, last: 7 },
    Subject { kind: :event(:flood), name: "The flood", first: 8, last: 8 },
  ],
  years: [0, 400, 421, 440, 405, 406, 410, 430, 415],
}

fn plain(fact: Fact) -> Text {
  sentence(realm, fact, Style { is_turned: false, names_death: false })
}

fn turned(fact: Fact) -> Text {
  sentence(realm, fact, Style { is_turned: true, names_death: true })
}

expect plain(:dated(2, 421)) == "Queen Una was crowned in the year 421."
expect turned(:dated(2, 421)) == "In the year 421, King Ivo died."
expect plain(:exactly(1, 2, 21)) == "King Ivo reigned for twenty-one years."
expect turned(:exactly(4, 5, 1)) == "The voyage of the Heron lasted one year."
expect plain(:exactly(6, 7, 20)) == "Elmby Abbey took twenty years to build."
expect turned(:exactly(6, 7, 20)) == "The masons worked on Elmby Abbey for twenty years."
expect plain(:exactly(4, 8, 10)) == "The Heron set sail ten years before the great flood came."
expect turned(:exactly(4, 8, 10)) == "Ten years after the Heron set sail, the great flood came."

expect plain(:exactly(5, 6, 0))
  == "The Heron came home in the same year that Elmby Abbey was begun."

expect turned(:at_least(8, 3, 25))
  == "At least twenty-five years after the great flood came, Queen Una died."

expect turned(:soon_after(6, 8, 5))
  == "The great flood came after Elmby Abbey was begun, but by five years at most."

expect turned(:before(1, 7)) == "Elmby Abbey was finished after King Ivo was crowned."
expect plain(:during(8, 1, 2)) == "The great flood came during the reign of King Ivo."
expect turned(:during(2, 6, 7)) == "During the building of Elmby Abbey, King Ivo died."

expect capitalized("") == "" and capitalized("the Heron") == "The Heron"

// The longest that a sentence can be, for the tests of what has to fit on a page.
pub const longest_sentences: List<Text> = [
  "Harnmere Minster was finished before Queen Sunniva was crowned, but by twenty-five years at most.",
  "Queen Sunniva was crowned before Brammere Minster was finished, but by twenty-five years at most.",
]

const dates_by_clause: Map<Text, Date> = Map.of_pairs([
  (year_zero, 0),
  ("king ivo was crowned", 1),
  ("king ivo died", 2),
  ("queen una was crowned", 2),
  ("queen una died", 3),
  ("the heron set sail", 4),
  ("the heron came home", 5),
  ("elmby abbey was begun", 6),
  ("elmby abbey was finished", 7),
  ("the great flood came", 8),
])

fn bounds_read_from(words: Str) -> Set<Bound> {
  Set.of(understand(words).filter(it => it.most != unlimited).map(it => Bound {
    from: dates_by_clause[it.later],
    to: dates_by_clause[it.earlier],
    least: -it.most,
  }))
}

test "in every style, a pupil reads a sentence as meaning just what its fact does" {
  style = Style { is_turned: each(false, true), names_death: each(false, true) }
  date = each(1..realm.years.size)
  var all: List<Fact> = [:dated(date, 300), :dated(date, 1008)]
  for span in realm.spans() { all.push(:during(date, span.first, span.last)) }
  for other in 1..realm.years.size {
    all += [:before(date, other), :exactly(date, other, 0)]
    for gap in 1..=30 {
      all += [
        :exactly(date, other, gap),
        :at_least(date, other, gap),
        :soon_after(date, other, gap),
      ]
    }
  }

  for fact in all {
    expect bounds_read_from(sentence(realm, fact, style)) == Set.of(fact.bounds())
  }
}
