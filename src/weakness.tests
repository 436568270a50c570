import ./chronicle { Seed, compose }
import ./seasoned_pupil
import ./puzzle { Grade }

fn hints(grade: Grade, seed: Seed) -> Bool {
  found = has_ruler_hint(compose(seed, grade))
  expect found == seasoned_pupil.sees_ruler_hint(seed, grade)
  found
}

test "a plain before or after can hint at the wrong ruler" {
  expect hints(:medium, 371) and hints(:medium, 766) and hints(:hard, 12_019)
}

test "a scrap that would need too short a reign or too long a voyage can hint at the wrong ruler" {
  expect hints(:medium, 14) and hints(:medium, 26) and hints(:hard, 174)
}

test "a ruler hint counts even if the ruler is right" {
  expect hints(:medium, 3019) and hints(:hard, 20_371)
}

test "the weak numbers are those that the pupil finds weak" {
  (grade, first) = (each(Grade.all), each(2..10) * 100)
  for seed in first..first + 100 {
    expect is_weak(compose(seed, grade)) == seasoned_pupil.finds_weak(seed, grade)
  }
}
