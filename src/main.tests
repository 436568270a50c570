// These tests run the real main on a simulated machine. Those of `class` are in class_command.tests
// and class_files.tests.
import server/scenarios { CommandResult, read_file, run_command, write_file }
import ./printed { blanks_in }
import ./seasoned_pupil

pub fn with_tool(scene: fn()) {
  scenarios.run(main, autostart: false, files: [("taken", "")], scene)
}

// Returns the place and the year of each blank that isn't empty.
pub fn filled_in(page: Str) -> List<(Int, Text)> {
  var found = List<(Int, Text)>()
  for at, year in blanks_in(page) {
    if year != "" { found.push((at, year)) }
  }

  found
}

// Returns the seed in the name of the last file that a command says it saved.
pub fn seed_saved_by(outcome: CommandResult) -> Seed {
  lines = outcome.stdout.lines()
  lines[lines.size - 1].split('-').list()[1].to_int() else panic("nothing was saved")
}

// Returns what a command prints about the files that it saved.
pub fn saved(names: [Text]) -> Text { names.map(name => "saved {name}\n").join("") }

// `stem` is a grade and a number, as in "hard-7".
fn saved_pair(stem: Str) -> Text { saved(["{stem}-key.svg", "{stem}-sheet.svg"]) }

// Expects the sheet and the key at `stem` to be what `sheet` and `key` print with these options.
fn expect_pair(stem: Str, options: Str) {
  for page in ["sheet", "key"] {
    expect read_file("{stem}-{page}.svg") == run_command("{page} {options}").stdout
  }
}

pub fn expect_failure(outcome: CommandResult, exit_code: Int, complaint: Str = "") {
  expect outcome.exit_code == exit_code and outcome.stdout == ""
  expect outcome.stderr != "" and outcome.stderr.contains(complaint)
}

// The command line

test "help is printed for the program, and for each command" with scenarios {
  with_tool(() => {
    for command in ["", "save", "sheet", "key", "class"] {
      outcome = run_command("{command} --help")
      expect outcome.exit_code == 0 and outcome.stderr == ""
      expect outcome.stdout.starts_with("usage: historian {command}")
      expect outcome.stdout.ends_with("\n  -h, --help\n")
    }
  })
}

test "a wrong command line exits with 2" with scenarios {
  with_tool(() => {
    for arguments in [
      "",
      "save",
      "sheet",
      "key",
      "class",
      "class out",
      "sheet -s x",
      "sheet --seed=-1",
      "key --seed=-1",
      "sheet --seed 9223372036854775808",
      "sheet -s 1 -g brutal",
      "sheet --seed 7 --start 613",
      "sheet --seed 7 --start=613",
    ] {
      expect_failure(run_command(arguments), 2)
    }
  })
}

// Printing and saving one puzzle

// These two expect just the pages that the pupil's and the teacher's tests read.
test "sheet prints the chosen puzzle, which is medium by default" with scenarios {
  grade = each(Grade.all)
  made = chronicle.compose(7, grade)
  with_tool(() => {
    expect run_command("sheet --seed 7 --grade {grade.name}")
      == CommandResult { stdout: sheet.draw(made.handout()).xml() }
    expect run_command("sheet -s 0").stdout.contains("Medium puzzle no. 0")
  })
}

test "key prints the key to the same puzzle" with scenarios {
  grade = each(Grade.all)
  with_tool(() => {
    expect run_command("key -s 7 -g {grade.name}")
      == CommandResult { stdout: key.draw(chronicle.compose(7, grade)).xml() }
    expect run_command("key -s 0").stdout.contains("Medium puzzle no. 0")
  })
}

test "save makes the folder, and writes a sheet and its key" with scenarios {
  with_tool(() => {
    expect run_command("save class/7b -s 7 -g hard")
      == CommandResult { stdout: saved_pair("hard-7") }
    expect_pair("class/7b/hard-7", "-s 7 -g hard")
  })
}

test "a saved pair matches, and its mistake doesn't give itself away" with scenarios {
  (grade, seed, old_mistake) = each(
    ("medium", 27, "by five years at most"),
    ("hard", 6, "by five years at most"),
    ("easy", 95, "Twenty years after King Kenric was crowned, King Osmund died."),
    ("medium", 60, "Nineteen years after King Rollo was crowned, King Edmer died."),
    ("easy", 116, "King Osmund died five years before the granaries burned."),
    ("easy", 231, "The earth shook eight years before Queen Fenna was crowned."),
    ("medium", 11, "During the reign of King Osmund, the bakers rebelled."),
    ("medium", 46, "Marby Bridge was finished during the reign of King Wystan."),
    ("hard", 53, "The whale was stranded during the reign of King Merrick."),
    ("hard", 277, "During the reign of King Rollo, the granaries burned."),
    ("easy", 325, "In the same year that King Kenric died, the great flood came."),
    ("easy", 461, "In the same year that King Tancred died, Brammere Tower was finished."),
  )
  with_tool(() => {
    (name, choice) = ("{grade}-{seed}", "--seed {seed} --grade {grade}")
    expect run_command("save puzzles {choice}") == CommandResult { stdout: saved_pair(name) }
    expect_pair("puzzles/{name}", choice)
    expect not run_command("key {choice}").stdout.contains(old_mistake)
  })
}

test "--start fills in one blank of a saved or printed sheet, and leaves its key alone"
    with scenarios {
  (options, name, year) = each(
    ("--seed 2 --grade easy --start", "easy-2", "848"),
    ("--start --seed 7", "medium-7", "613"),
    ("-s 22 --start -g hard", "hard-22", "615"),
  )
  with_tool(() => {
    expect run_command("save puzzles {options}") == CommandResult { stdout: saved_pair(name) }
    expect_pair("puzzles/{name}", options)
    expect filled_in(run_command("sheet {options}").stdout) == [(0, Text(year))]
    expect run_command("key {options}") == run_command("key {options.replace("--start", "")}")
  })
}

test "save replaces files of the same name, and leaves others alone" with scenarios {
  with_tool(() => {
    for name in ["easy-7-sheet.svg", "easy-7-key.svg", "easy-8-key.svg"] {
      write_file("out/{name}", "old")
    }

    expect run_command("save out -s 7 -g easy").exit_code == 0
    expect_pair("out/easy-7", "-s 7 -g easy")
    expect read_file("out/easy-8-key.svg") == "old"
  })
}

test "no sheet is saved if its key can't be" with scenarios {
  with_tool(() => {
    write_file("out/easy-7-key.svg/in-the-way", "")
    expect_failure(run_command("save out -s 7 -g easy"), 1, "easy-7-key.svg")
    expect read_file("out/easy-7-sheet.svg") is none
  })
}

test "save exits with 1 if it can't write" with scenarios {
  options = each("", "--seed 0")
  with_tool(() => expect_failure(run_command("save taken {options}"), 1, "taken"))
}

// Random numbers

test "a random puzzle can be made again from its number" with scenarios {
  with_tool(() => {
    seed = seed_saved_by(run_command("save out"))
    expect_pair("out/medium-{seed}", "-s {seed}")
  })
}

test "random puzzles differ, and their numbers are below a million" with scenarios {
  with_tool(() => {
    seeds = List.filled_by(20, _ => seed_saved_by(run_command("save out -g easy")))
    expect seeds.all(seed => 0 <= seed < 1_000_000) and Set.of(seeds).size == 20
  })
}

test "no number that save picks is one that the pupil finds weak" with scenarios {
  (grade, option) = (each(Grade.all), each("", "--start"))
  with_tool(() => {
    for _ in 0..100 {
      outcome = run_command("save out -g {grade.name} {option}")
      expect not seasoned_pupil.finds_weak(seed_saved_by(outcome), grade)
      expect outcome.stderr == ""
    }
  })
}

// Weak numbers that are asked for

fn hint_warning(label: Str) -> Text {
  "historian: {label} is weak, since its scraps hint at the answer\n"
}

fn start_warning(label: Str) -> Text {
  "historian: {label} has no year filled in, since it would give too much away\n"
}

test "a number with a ruler hint can be asked for, but only key is silent about it" with scenarios {
  seed = each(14, 371)
  made = chronicle.compose(seed, :medium)
  (page, key_page) = (sheet.draw(made.handout()).xml(), key.draw(made).xml())
  (name, warning) = ("medium-{seed}", hint_warning("medium no. {seed}"))
  with_tool(() => {
    expect run_command("save puzzles --seed {seed} --grade medium")
      == CommandResult { stdout: saved_pair(name), stderr: warning }
    expect read_file("puzzles/{name}-sheet.svg") == page
    expect read_file("puzzles/{name}-key.svg") == key_page
    expect run_command("sheet -s {seed}") == CommandResult { stdout: page, stderr: warning }
    expect run_command("key -s {seed}") == CommandResult { stdout: key_page }

    started = run_command("sheet -s {seed} --start")
    expect started.stderr == warning and filled_in(started.stdout).map(it => it.0) == [0]
  })
}

test "sheet warns of just the numbers in which the pupil sees a ruler hint" with scenarios {
  (grade, first) = (each(Grade.all), each(0..4) * 50)
  with_tool(() => {
    for seed in first..first + 50 {
      warning = hint_warning("{grade.name} no. {seed}")
      expect run_command("sheet -s {seed} -g {grade.name}").stderr
        == if seasoned_pupil.sees_ruler_hint(seed, grade) { warning } else { "" }
    }
  })
}

// Easy no. 562 has a year that's far from the start. In the others, the first blank's year would
// expose the mistake, and a year in any other blank would point to it.
test "a sheet that can have no start is left as it is, and the teacher is told" with scenarios {
  (grade, seed) =
    each(("easy", 117), ("easy", 219), ("easy", 562), ("medium", 347), ("hard", 58), ("hard", 102))
  (name, choice) = ("{grade}-{seed}", "--seed {seed} --grade {grade}")
  warning = start_warning("{grade} no. {seed}")
  with_tool(() => {
    plain = run_command("sheet {choice}")
    expect plain.exit_code == 0 and plain.stderr == "" and filled_in(plain.stdout) == []
    expect run_command("sheet {choice} --start") == CommandResult { ..plain, stderr: warning }

    expect run_command("save plain {choice}") == CommandResult { stdout: saved_pair(name) }
    expect run_command("save started {choice} --start")
      == CommandResult { stdout: saved_pair(name), stderr: warning }
    for folder in ["plain", "started"] { expect_pair("{folder}/{name}", choice) }
  })
}

test "a number that's weak in both ways gets both warnings" with scenarios {
  with_tool(() => {
    expect run_command("save class/7b -s 185 -g hard --start") == CommandResult {
      stdout: saved_pair("hard-185"),
      stderr: hint_warning("hard no. 185") + start_warning("hard no. 185"),
    }
  })
}
