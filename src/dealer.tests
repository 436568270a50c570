import ./key
import ./printed { blamed_in }
import ./seasoned_pupil

fn pupils_of(grades: [Grade]) -> List<Pupil> { grades.map(grade => Pupil { name: "Sam", grade }) }

fn numbers(grades: [Grade], seed: Seed) -> List<Seed> {
  deal(pupils_of(grades), seed).map(seat => seat.made.seed)
}

// If one of these fails, undo the change that caused it. Don't record the new answer.
test numbers {
  [:medium; 6], 19                                       => [19, 2019, 6019, 7019, 8019, 9019]
  [:hard, :easy, :easy, :medium, :easy, :hard, :easy], 1 => [1, 1001, 3001, 4001, 7001, 8001, 9001]
  [:hard; 3], Int.max_value()                            => [Int.max_value(), 1999, 3999]
}

test number_after {
  Int.max_value() - 1000 => Int.max_value()
  Int.max_value() - 999  => 0
}

fn letter_on_key(number: Seed, grade: Grade) -> Text {
  blamed_in(key.draw(chronicle.compose(number, grade)).xml())
}

// Follows rule 15 in NOTES.md, as a teacher could with the sheet and key commands.
fn numbers_by_hand(grades: [Grade], seed: Seed) -> List<Seed> {
  var found = List<Seed>(), letters = List<Text>(), number = i128(seed)
  for at, grade in grades {
    loop {
      (candidate, size) = (Int(number), i128(Int.max_value()) + 1)
      number = (number + 1000) % size
      letter = letter_on_key(candidate, grade)
      if letters.get(at - 1) == letter or letters.get(at - 2) == letter { continue }
      if seasoned_pupil.finds_weak(candidate, grade) { continue }
      found.push(candidate)
      letters.push(letter)
      break
    }
  }

  found
}

test "a class gets the numbers that a teacher would work out" (grades: [Grade; 6], seed: Seed) {
  expect numbers(grades, seed) == numbers_by_hand(grades, seed)
}

test "the largest class is dealt as by hand, its puzzles all differ, and the last changes no other" {
  seed = each(0, 999_999, Int.max_value() - 100_000)
  grades = List.filled_by(200, at => Grade.all[at / 7 % 3])
  seats = deal(pupils_of(grades), seed)
  dealt = seats.map(seat => seat.made.seed)
  expect dealt == numbers_by_hand(grades, seed)
  expect dealt[..199] == numbers(grades[..199], seed)
  expect Set.of(seats.map(seat => seat.made.scraps.map(it => it.sentence).sorted())).size == 200
}
