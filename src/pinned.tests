// A teacher may ask for a key long after printing its sheet, so a number has to keep its puzzle.
// If one of these tests fails, undo the change that caused it. Don't record the new answer.
import codec
import sha256
import ./chronicle { Seed, compose }
import ./dealer
import ./puzzle { Grade }
import ./roster { Pupil }
import ./start

// Returns all that an old sheet and a new key have to agree on. Sources, asides and the choice of
// chains are left out, since they're each on only one of the pages.
fn transcript(seed: Seed, grade: Grade) -> Text {
  made = compose(seed, grade)
  var lines: List<Text> = [made.realm.name]
  for scrap in made.scraps { lines.push("{scrap.letter}: {scrap.sentence}") }
  lines.push("{made.scraps[made.culprit()].letter} should say: {made.correction}")
  for subject in made.realm.subjects {
    lines.push("{subject.name}: {made.truth()[subject.first]} to {made.truth()[subject.last]}")
  }

  lines.join("\n")
}

fn fingerprint(seeds: [Seed], grade: Grade) -> Text {
  transcripts = seeds.map(seed => transcript(seed, grade))
  codec.hex(sha256.sha256(transcripts.join("\n\n"))[..8])
}

fn seeds_from(first: Seed, count: Size) -> List<Seed> { List.filled_by(count, at => first + at) }

test "easy puzzle no. 7 is still the same" {
  expect transcript(7, :easy) == """
    Galoria
    A: Queen Lisbet was crowned twenty-one years before the North Star set sail.
    B: During the reign of Queen Jessa, the North Star came home.
    C: The North Star set sail in the year 517.
    D: Fifteen years after Queen Lisbet was crowned, the earth shook.
    E: In the year 535, Queen Jessa died.
    F: The North Star set sail eighteen years before Queen Jessa died.
    G: Queen Jessa died in the year 526.
    H: Queen Jessa reigned for eighteen years.
    I: The North Star was at sea for four years.
    G should say: Queen Jessa died in the year 535.
    Queen Lisbet: 496 to 517
    Queen Jessa: 517 to 535
    the North Star: 517 to 521
    The quake: 511 to 511
    """
}

test "medium puzzle no. 7 is still the same" {
  expect transcript(7, :medium) == """
    Caldovy
    A: Twenty-seven years after the Bold Otter set sail, King Tancred was crowned.
    B: The masons worked on Galwick Castle for six years.
    C: Fourteen years after the earth shook, Galwick Castle was finished.
    D: King Tancred reigned for twenty years.
    E: King Wystan reigned for twenty years.
    F: One year after Galwick Castle was begun, the earth shook.
    G: In the year 627, King Wystan was crowned.
    H: King Tancred was crowned thirteen years before Galwick Castle was begun.
    I: Fifteen years after King Aldric was crowned, the Bold Otter came home.
    J: King Wystan died at least ten years before the earth shook.
    K: In the year 620, the Bold Otter set sail.
    L: During the reign of King Tancred, Galwick Castle was finished.
    M: King Aldric died during the voyage of the Bold Otter.
    N: King Aldric was crowned seven years before the Bold Otter set sail.
    C should say: Five years after the earth shook, Galwick Castle was finished.
    King Aldric: 613 to 627
    King Wystan: 627 to 647
    King Tancred: 647 to 667
    the Bold Otter: 620 to 628
    Galwick Castle: 660 to 666
    The quake: 661 to 661
    """
}

test "hard puzzle no. 7 is still the same" {
  expect transcript(7, :hard) == """
    Tarnmark
    A: Tarnstow Library took seventeen years to build.
    B: The voyage of the Bold Otter lasted nine years.
    C: The Bold Otter set sail during the reign of King Corvin.
    D: King Godric was crowned eleven years before Tarnstow Library was finished.
    E: King Osmund reigned for twelve years.
    F: King Corvin was crowned in the year 631.
    G: King Corvin died twenty-eight years before Tarnstow Library was begun.
    H: King Godric reigned for thirteen years.
    I: The reign of Queen Petra lasted twenty-two years.
    J: The comet was seen twenty-eight years before the bakers rebelled.
    K: The comet was seen in the year 632.
    L: King Corvin reigned for eighteen years.
    M: The Bold Otter set sail fourteen years before Queen Petra was crowned.
    N: King Corvin was crowned twenty-five years before the Bold Otter came home.
    O: The earth shook twenty years before Queen Petra was crowned.
    P: Fifteen years after the comet was seen, the Bold Otter set sail.
    Q: The Bold Otter came home before the bakers rebelled.
    R: Queen Petra was crowned in the year 658.
    R should say: Queen Petra was crowned in the year 661.
    King Corvin: 631 to 649
    King Osmund: 649 to 661
    Queen Petra: 661 to 683
    King Godric: 683 to 696
    the Bold Otter: 647 to 656
    Tarnstow Library: 677 to 694
    The comet: 632 to 632
    The quake: 641 to 641
    The revolt: 660 to 660
    """
}

// A change to a rare turn of the search alters only a few puzzles, so it takes many to notice it.
// These are the first numbers, the last that a random puzzle can have, and the last of all.
test fingerprint {
  seeds_from(0, 2000), :easy                     => "d9b9434a4eafa832"
  seeds_from(999_500, 500), :easy                => "c0439986a00fdf61"
  seeds_from(Int.max_value() - 99, 100), :easy   => "9a3d0b64ac705db0"
  seeds_from(0, 2000), :medium                   => "be4ead5de4709702"
  seeds_from(999_500, 500), :medium              => "1036fba8ce402be5"
  seeds_from(Int.max_value() - 99, 100), :medium => "32133d7c4ec65faa"
  seeds_from(0, 2000), :hard                     => "c85a653b9aec6221"
  seeds_from(999_500, 500), :hard                => "2c5c39392ba2c2bc"
  seeds_from(Int.max_value() - 99, 100), :hard   => "841df8a39098b6fe"
}

// The class is as large as one can be, and has runs of each grade.
fn fingerprint_of_class(seed: Seed) -> Text {
  pupils = List.filled_by(200, at => Pupil { name: "Sam", grade: Grade.all[at / 7 % 3] })
  dealt = dealer.deal(pupils, seed).map(seat => {
    "{seat.made.seed} {transcript(seat.made.seed, seat.made.grade())}"
  })

  codec.hex(sha256.sha256(dealt.join("\n\n"))[..8])
}

test fingerprint_of_class {
  7                         => "61b0f05df0abeec2"
  999_999                   => "127adf9049bb56d0"
  Int.max_value() - 100_000 => "579ca0e2d9c9e092"
}

fn fingerprint_of_starts(grade: Grade) -> Text {
  starts = seeds_from(0, 2000).map(seed => {
    start.choose(compose(seed, grade)).map(year => "{year}") else "none"
  })

  codec.hex(sha256.sha256(starts.join("\n"))[..8])
}

test fingerprint_of_starts {
  :easy   => "acaa11f133fb34a0"
  :medium => "c72c95e4681d22d4"
  :hard   => "86a74f690f294f59"
}
