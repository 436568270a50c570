// Deals a puzzle to each pupil in a class. A class has to keep its puzzles in later versions.
import ./chronicle { Chronicle, Seed }
import ./puzzle { Grade }
import ./roster { Pupil }
import ./start
import ./weakness { is_weak }

// A pupil's sheet, key and answers are all drawn from this one chronicle.
pub data Seat { name: Text, made: Chronicle }

// Numbers go up by this much, so that classes with nearby seeds share no puzzles.
const stride = 1000

spec fn answer_of(made: Chronicle) -> Text? { made.scraps.get(made.puzzle.draft.culprit)?.letter }

pub fn deal(pupils: [Pupil], seed: Seed) -> List<Seat> {
  // Each pupil, in the list's order, has the puzzle of their grade and number.
  claim result.size == pupils.size
  claim every at, seat in result {
    seat.name == pupils[at].name
      and seat.made == chronicle.compose(seat.made.seed, pupils[at].grade)
  }

  // No number is weak, and the first is the seed unless that is.
  claim every seat in result { not is_weak(seat.made) }
  claim if result.first() is some(first) {
    first.made.seed == seed or is_weak(chronicle.compose(seed, pupils[0].grade))
  }

  // Every pupil can have a start.
  claim every seat in result { start.choose(seat.made) is not none }

  // Nobody shares a number, or has the same answer as a pupil within two places.
  claim every at, seat in result {
    every before in 0..at {
      result[before].made.seed != seat.made.seed
        and (at - before > 2 or answer_of(result[before].made) != answer_of(seat.made))
    }
  }

  var seats = List<Seat>()
  for pupil in pupils {
    from = if seats.last() is some(previous) { number_after(previous.made.seed) } else { seed }
    seats.push(Seat { name: pupil.name, made: first_to_suit(seats, from, pupil.grade) })
  }

  seats
}

fn first_to_suit(earlier: [Seat], from: Seed, grade: Grade) -> Chronicle {
  claim if earlier.is_empty() {
    result.seed == from or is_weak(chronicle.compose(from, grade))
  }

  var number = from
  loop {
    made = chronicle.compose(number, grade)
    if suits(made, earlier) { return made }
    number = number_after(number)
  }
}

fn suits(made: Chronicle, earlier: [Seat]) -> Bool {
  // A number could only come round again after 2^60 strides, but this spares the proof that limit.
  earlier.all(seat => seat.made.seed != made.seed)
    and earlier.last_items(2).all(seat => seat.made.mistake().letter != made.mistake().letter)
    and not is_weak(made)
}

// After the highest number comes 0.
fn number_after(number: Seed) -> Seed {
  claim result == (number + 1000) % (Int.max_value() + 1)

  room = Int.max_value() - number
  if room >= stride { number + stride } else { stride - room - 1 }
}
