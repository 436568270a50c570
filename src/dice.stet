// The draws that a puzzle is made from. A seed has to keep its puzzle, and Stet promises the same
// results in later releases for `below` and `float`, but not for its own versions of these.
import random { Rng }

// Returns a number from `low` to `high`, including both.
pub fn between(edit rng: Rng, low: Int, high: Int) -> Int { low + rng.below(high - low + 1) }

pub fn chance(edit rng: Rng, probability: F64) -> Bool { rng.float() < probability }

pub fn pick<T: Copy>(edit rng: Rng, choices: [T]) -> T { choices[rng.below(choices.size)] }
