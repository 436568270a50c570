const years: List<Int> = [0, 400, 410, 420]

expect Fact.dated(1, 400).is_true(years) and not Fact.dated(1, 401).is_true(years)
expect Fact.exactly(1, 2, 10).is_true(years) and not Fact.exactly(2, 1, 10).is_true(years)
expect Fact.at_least(1, 2, 10).is_true(years) and not Fact.at_least(1, 2, 11).is_true(years)
expect Fact.soon_after(1, 2, 10).is_true(years) and not Fact.soon_after(1, 2, 9).is_true(years)

test "the same year is neither before nor after" {
  expect not Fact.before(1, 2).is_true([0, 400, 400])
  expect not Fact.soon_after(1, 2, 5).is_true([0, 400, 400])
}

test "a reign includes its first and last years" {
  year = each(399..=421)
  expect Fact.during(2, 1, 3).is_true([0, 400, year, 420]) == (year != 399 and year != 421)
}

test "no whole year lies between two years that follow each other" {
  gap = each(1, 2)
  squeezed: List<Fact> = [:exactly(1, 3, gap), :before(1, 2), :before(2, 3)]
  expect (find_timeline(squeezed, 4) is none) == (gap == 1)
}

type SmallDate = Int where 0 <= it <= 3
type SmallGap = Int where 0 <= it <= 2

test "a timeline is found whenever trying every year finds one" (
  drawn: List<(SmallDate, SmallDate, SmallDate, SmallGap, u8)>,
) {
  facts = drawn.first_items(5).map(((a, b, c, gap, kind)) => {
    kinds: List<Fact> = [
      :dated(a, gap),
      :exactly(a, b, gap),
      :at_least(a, b, gap),
      :soon_after(a, b, gap),
      :before(a, b),
      :during(a, b, c),
    ]
    kinds[Int(kind) % kinds.size]
  })

  var is_possible = false
  for a in -6..=6 {
    for b in -6..=6 {
      for c in -6..=6 {
        if facts.all(fact => fact.is_true([0, a, b, c])) { is_possible = true }
      }
    }
  }

  expect (find_timeline(facts, 4) is not none) == is_possible
}

expect overlap(:exactly(1, 2, 5), :before(2, 1))
expect overlap(:exactly(1, 4, 5), :during(4, 1, 2))
expect not overlap(:exactly(1, 2, 5), :during(4, 1, 2))
expect not overlap(:dated(1, 400), :dated(2, 400))
