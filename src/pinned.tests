// A teacher may ask for a key long after printing its sheet, so a number has to keep its puzzle.
// If one of these tests fails, undo the change that caused it. Don't record the new answer.
import codec
import sha256
import ./chronicle { Seed, compose }
import ./dealer
import ./puzzle { Grade }
import ./roster { Pupil }
import ./start

// Returns all that an old sheet and a new key have to agree on. Sources, asides and the choice of
// chains are left out, since they're each on only one of the pages.
fn transcript(seed: Seed, grade: Grade) -> Text {
  made = compose(seed, grade)
  draft = made.puzzle.draft
  var lines: List<Text> = [made.realm.name]
  for scrap in made.scraps { lines.push("{scrap.letter}: {scrap.sentence}") }
  lines.push("{made.scraps[draft.culprit].letter} should say: {made.correction}")
  for subject in made.realm.subjects {
    lines.push("{subject.name}: {draft.truth[subject.first]} to {draft.truth[subject.last]}")
  }

  lines.join("\n")
}

fn fingerprint(seeds: [Seed], grade: Grade) -> Text {
  transcripts = seeds.map(seed => transcript(seed, grade))
  codec.hex(sha256.sha256(transcripts.join("\n\n"))[..8])
}

fn seeds_from(first: Seed, count: Size) -> List<Seed> { List.filled_by(count, at => first + at) }

test "easy puzzle no. 7 is still the same" {
  expect transcript(7, :easy) == """
    Galoria
    A: Queen Lisbet was crowned twenty-one years before the North Star set sail.
    B: During the reign of Queen Jessa, the North Star came home.
    C: The North Star set sail in the year 517.
    D: Fifteen years after Queen Lisbet was crowned, the earth shook.
    E: In the year 535, Queen Jessa died.
    F: The North Star set sail eighteen years before Queen Jessa died.
    G: Queen Jessa died in the year 526.
    H: Queen Jessa reigned for eighteen years.
    I: The North Star was at sea for four years.
    G should say: Queen Jessa died in the year 535.
    Queen Lisbet: 496 to 517
    Queen Jessa: 517 to 535
    the North Star: 517 to 521
    The quake: 511 to 511
    """
}

test "medium puzzle no. 7 is still the same" {
  expect transcript(7, :medium) == """
    Caldovy
    A: Twenty-seven years after the Bold Otter set sail, King Tancred was crowned.
    B: The masons worked on Galwick Castle for six years.
    C: Fourteen years after the earth shook, Galwick Castle was finished.
    D: King Tancred reigned for twenty years.
    E: King Wystan reigned for twenty years.
    F: One year after Galwick Castle was begun, the earth shook.
    G: In the year 627, King Wystan was crowned.
    H: King Tancred was crowned thirteen years before Galwick Castle was begun.
    I: Fifteen years after King Aldric was crowned, the Bold Otter came home.
    J: King Wystan died at least ten years before the earth shook.
    K: In the year 620, the Bold Otter set sail.
    L: During the reign of King Tancred, Galwick Castle was finished.
    M: King Aldric died during the voyage of the Bold Otter.
    N: King Aldric was crowned seven years before the Bold Otter set sail.
    C should say: Five years after the earth shook, Galwick Castle was finished.
    King Aldric: 613 to 627
    King Wystan: 627 to 647
    King Tancred: 647 to 667
    the Bold Otter: 620 to 628
    Galwick Castle: 660 to 666
    The quake: 661 to 661
    """
}

test "hard puzzle no. 7 is still the same" {
  expect transcript(7, :hard) == """
    Tarnmark
    A: Tarnstow Library took seventeen years to build.
    B: The voyage of the Bold Otter lasted nine years.
    C: The Bold Otter set sail during the reign of King Corvin.
    D: King Godric was crowned eleven years before Tarnstow Library was finished.
    E: King Osmund reigned for twelve years.
    F: King Corvin was crowned in the year 631.
    G: King Corvin died twenty-eight years before Tarnstow Library was begun.
    H: King Godric reigned for thirteen years.
    I: The reign of Queen Petra lasted twenty-two years.
    J: The comet was seen twenty-eight years before the bakers rebelled.
    K: The comet was seen in the year 632.
    L: King Corvin reigned for eighteen years.
    M: The Bold Otter set sail fourteen years before Queen Petra was crowned.
    N: King Corvin was crowned twenty-five years before the Bold Otter came home.
    O: The earth shook twenty years before Queen Petra was crowned.
    P: Fifteen years after the comet was seen, the Bold Otter set sail.
    Q: The Bold Otter came home before the bakers rebelled.
    R: Queen Petra was crowned in the year 658.
    R should say: Queen Petra was crowned in the year 661.
    King Corvin: 631 to 649
    King Osmund: 649 to 661
    Queen Petra: 661 to 683
    King Godric: 683 to 696
    the Bold Otter: 647 to 656
    Tarnstow Library: 677 to 694
    The comet: 632 to 632
    The quake: 641 to 641
    The revolt: 660 to 660
    """
}

// The pinned seeds that rule 7's last exception let have new puzzles. Don't add to them.
fn excepted(grade: Grade) -> List<Seed> {
  match grade {
    :easy => [
      325, 441, 461, 535, 538, 545, 557, 636, 663, 667, 856, 973, 990, 1252, 1301, 1307, 1359, 1373,
      1520, 1587, 1606, 1747, 1846, 999_780, 999_983,
    ]
    :medium => [
      11, 46, 104, 149, 171, 179, 204, 209, 227, 281, 347, 405, 438, 439, 451, 490, 499, 502, 505,
      508, 514, 520, 554, 583, 632, 678, 711, 748, 800, 802, 804, 823, 846, 920, 921, 938, 943, 966,
      1018, 1030, 1117, 1121, 1192, 1194, 1201, 1309, 1314, 1317, 1318, 1366, 1376, 1384, 1434,
      1461, 1471, 1552, 1561, 1640, 1646, 1651, 1652, 1660, 1662, 1664, 1729, 1738, 1775, 1819,
      1822, 1843, 1860, 1862, 1866, 1881, 1896, 1900, 1933, 1945, 1988, 999_547, 999_561, 999_567,
      999_648, 999_655, 999_666, 999_673, 999_674, 999_709, 999_776, 999_803, 999_805, 999_816,
      999_842, 999_892, 999_920, 999_942, 9_223_372_036_854_775_724, 9_223_372_036_854_775_769,
      9_223_372_036_854_775_790, 9_223_372_036_854_775_794,
    ]
    :hard => [
      53, 277, 305, 448, 485, 716, 744, 783, 844, 937, 963, 968, 1224, 1271, 1452, 1550, 1562, 1588,
      1613, 1673, 1814, 1817, 999_515, 999_661, 999_699, 999_826, 999_853, 999_864, 999_883,
      999_924, 999_935, 999_978, 9_223_372_036_854_775_748, 9_223_372_036_854_775_765,
    ]
  }
}

fn fingerprint_of_rest(seeds: [Seed], grade: Grade) -> Text {
  left_out = excepted(grade)
  fingerprint(seeds.filter(seed => not left_out.has(seed)), grade)
}

// A change to a rare turn of the search alters only a few puzzles, so it takes many to notice it.
// These are the first numbers, the last that a random puzzle can have, and the last of all.
test fingerprint_of_rest {
  seeds_from(0, 2000), :easy                     => "ab3d7c9d0f187e49"
  seeds_from(999_500, 500), :easy                => "aacc39a09c8233fd"
  seeds_from(Int.max_value() - 99, 100), :easy   => "9a3d0b64ac705db0"
  seeds_from(0, 2000), :medium                   => "75bd82b15c855ac4"
  seeds_from(999_500, 500), :medium              => "6ab622d7b38a6b07"
  seeds_from(Int.max_value() - 99, 100), :medium => "f65a8470dd98cc5f"
  seeds_from(0, 2000), :hard                     => "09569f05a21cea4e"
  seeds_from(999_500, 500), :hard                => "6da56a8be69fbb30"
  seeds_from(Int.max_value() - 99, 100), :hard   => "ac7e9a63f26f7017"
}

test fingerprint {
  excepted(:easy), :easy     => "419a9f1146c70432"
  excepted(:medium), :medium => "c07a33939db03a0d"
  excepted(:hard), :hard     => "5de80412fa990f26"
}

// The class is as large as one can be, and has runs of each grade.
fn fingerprint_of_class(seed: Seed) -> Text {
  pupils = List.filled_by(200, at => Pupil { name: "Sam", grade: Grade.all[at / 7 % 3] })
  dealt = dealer.deal(pupils, seed).map(seat => {
    "{seat.made.seed} {transcript(seat.made.seed, seat.made.puzzle.draft.grade)}"
  })

  codec.hex(sha256.sha256(dealt.join("\n\n"))[..8])
}

test fingerprint_of_class {
  7                         => "61b0f05df0abeec2"
  999_999                   => "127adf9049bb56d0"
  Int.max_value() - 100_000 => "579ca0e2d9c9e092"
}

fn fingerprint_of_starts(grade: Grade) -> Text {
  starts = seeds_from(0, 2000).map(seed => {
    start.choose(compose(seed, grade)).map(year => "{year}") else "none"
  })

  codec.hex(sha256.sha256(starts.join("\n"))[..8])
}

test fingerprint_of_starts {
  :easy   => "acaa11f133fb34a0"
  :medium => "c72c95e4681d22d4"
  :hard   => "86a74f690f294f59"
}
