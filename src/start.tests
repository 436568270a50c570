import ./chronicle { Seed, compose }
import ./printed { blanks_in }
import ./puzzle { Grade }
import ./seasoned_pupil
import ./sheet

fn chosen(grade: Grade, seed: Seed) -> Int? { choose(compose(seed, grade)) }

test "the start is the year of the first crowning" {
  expect chosen(:easy, 2) == 848
  expect chosen(:medium, 7) == 613
  expect chosen(:hard, 22) == 615
}

test "there's no start if the false scrap gives another year for that crowning" {
  expect chosen(:easy, 41) is none
  expect chosen(:medium, 181) is none
  expect chosen(:hard, 58) is none
}

test "there's no start if no kingdom fits both it and the false scrap" {
  // The first would make a reign of five years, and the second begin something before any ruler.
  expect chosen(:easy, 82) is none
  expect chosen(:easy, 149) is none
  expect chosen(:easy, 5712) is none
}

test "there's no start if it would leave too few scraps in a clash" {
  expect chosen(:medium, 38) is none
  expect chosen(:hard, 42) is none
  expect chosen(:hard, 102) is none
}

test "on sheets that have a start, no date's calendar year is reliably false" {
  set_time_limit(120s)
  grade = each(Grade.all)
  var seen = Map<Date, Int>(), mistaken = Map<Date, Int>()
  for seed in 0..3000 {
    made = compose(seed, grade)
    if choose(made) is none { continue }
    for scrap, fact in made.facts() {
      :dated(date, _) = fact else continue
      seen.increment(date)
      if scrap == made.culprit() { mistaken.increment(date) }
    }
  }

  for date, count in mistaken {
    if seen[date] >= 20 { expect count * 3 <= seen[date] * 2 }
  }
}

// Holds the printed sheet against the start that a seasoned pupil would allow.
fn check_start(seed: Seed, grade: Grade) {
  made = compose(seed, grade)
  blanks = blanks_in(sheet.draw(made.handout(), choose(made)).xml())
  expect blanks[0] == (seasoned_pupil.safe_start(seed, grade) else "")
  expect blanks[1..].all(blank => blank == "")
}

test "the key's year is in the first blank unless it would spoil the puzzle, and never in another" (
  seed: Seed,
  grade: Grade,
) {
  check_start(seed, grade)
}

test "the first 200 sheets of each grade have just the starts that the pupil allows" {
  (grade, first) = (each(Grade.all), each(0..4) * 50)
  for seed in first..first + 50 { check_start(seed, grade) }
}

// Years that are far from the start are rare, so this looks through many sheets for them.
test "easy sheets with a year well after the first crowning have just the starts that are allowed" {
  first = each(0..6) * 1000
  for seed in first..first + 1000 {
    made = compose(seed, :easy)
    if made.facts().any(fact => fact is :dated(_, year) and year >= made.truth()[1] + 47) {
      check_start(seed, :easy)
    }
  }
}

test "the first blank would spoil a sheet that has no start" {
  check_start(5712, :easy)
  for seed in [102, 672, 944] { check_start(seed, :hard) }
}
