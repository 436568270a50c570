import ./chronicle { Seed, compose }
import ./puzzle { Grade }

fn chosen(grade: Grade, seed: Seed) -> (Date, Int)? {
  choose(compose(seed, grade).puzzle).map(start => (start.date, start.year))
}

test "the start is normally the first crowning" {
  expect chosen(:easy, 2) == (1, 848)
  expect chosen(:medium, 7) == (1, 613)
  expect chosen(:hard, 22) == (1, 615)
}

test "the start moves if the false scrap gives another year for that crowning" {
  expect chosen(:easy, 41) == (6, 441)
  expect chosen(:medium, 181) == (9, 808)
  expect chosen(:hard, 58) == (7, 467)
}

test "the start moves if no kingdom fits both it and the false scrap" {
  // The first would make a reign of five years, and the second begin something before any ruler.
  expect chosen(:easy, 82) == (6, 386)
  expect chosen(:easy, 149) == (6, 861)
}

test "the start moves if it would leave too few scraps in a clash" {
  expect chosen(:medium, 38) == (9, 714)
  expect chosen(:hard, 42) == (8, 575)
}

test "there's no start if every year would give too much away" {
  expect chosen(:easy, 5712) is none
  expect chosen(:hard, 102) is none
}

test "where the start has moved to doesn't pick out a false calendar year" {
  set_time_limit(120s)
  grade = each(Grade.all)

  // These are keyed by the start's date, and the date whose year a scrap gives.
  var seen = Map<(Date, Date), Int>(), mistaken = Map<(Date, Date), Int>()
  for seed in 0..3000 {
    fair = compose(seed, grade).puzzle
    start = choose(fair) else continue
    for scrap, fact in fair.draft.facts {
      :dated(date, _) = fact else continue
      seen.increment((start.date, date))
      if scrap == fair.draft.culprit { mistaken.increment((start.date, date)) }
    }
  }

  for dates, count in mistaken {
    if seen[dates] >= 20 { expect count * 3 <= seen[dates] * 2 }
  }
}
