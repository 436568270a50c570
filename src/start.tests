import ./chronicle { Seed, compose }
import ./puzzle { Grade }

fn chosen(grade: Grade, seed: Seed) -> Int? { choose(compose(seed, grade)) }

test "the start is the year of the first crowning" {
  expect chosen(:easy, 2) == 848
  expect chosen(:medium, 7) == 613
  expect chosen(:hard, 22) == 615
}

test "there's no start if the false scrap gives another year for that crowning" {
  expect chosen(:easy, 41) is none
  expect chosen(:medium, 181) is none
  expect chosen(:hard, 58) is none
}

test "there's no start if no kingdom fits both it and the false scrap" {
  // The first would make a reign of five years, and the second begin something before any ruler.
  expect chosen(:easy, 82) is none
  expect chosen(:easy, 149) is none
  expect chosen(:easy, 5712) is none
}

test "there's no start if it would leave too few scraps in a clash" {
  expect chosen(:medium, 38) is none
  expect chosen(:hard, 42) is none
  expect chosen(:hard, 102) is none
}

test "on sheets that have a start, no date's calendar year is reliably false" {
  set_time_limit(120s)
  grade = each(Grade.all)
  var seen = Map<Date, Int>(), mistaken = Map<Date, Int>()
  for seed in 0..3000 {
    made = compose(seed, grade)
    if choose(made) is none { continue }
    for scrap, fact in made.facts() {
      :dated(date, _) = fact else continue
      seen.increment(date)
      if scrap == made.culprit() { mistaken.increment(date) }
    }
  }

  for date, count in mistaken {
    if seen[date] >= 20 { expect count * 3 <= seen[date] * 2 }
  }
}
