// These tests run the real main on a simulated machine.
import server/scenarios { CommandResult, read_file, run_command, write_file }

fn with_tool(scene: fn()) {
  scenarios.run(main, autostart: false, files: [("taken", "")], scene)
}

// These two expect just the pages that the pupil's and the teacher's tests read.
test "sheet prints the chosen puzzle, which is medium by default" with scenarios {
  grade = each(Grade.all)
  made = chronicle.compose(7, grade)
  with_tool(() => {
    expect run_command("sheet --seed 7 --grade {grade.name}")
      == CommandResult { stdout: sheet.draw(made.realm, made.scraps, made.reference()) }
    expect run_command("sheet -s 0").stdout.contains("Medium puzzle no. 0")
  })
}

test "key prints the key to the same puzzle" with scenarios {
  grade = each(Grade.all)
  with_tool(() => {
    expect run_command("key -s 7 -g {grade.name}")
      == CommandResult { stdout: key.draw(chronicle.compose(7, grade)) }
    expect run_command("key -s 0").stdout.contains("Medium puzzle no. 0")
  })
}

test "save makes the folder, and writes a sheet and its key" with scenarios {
  with_tool(() => {
    expect run_command("save class/7b -s 7 -g hard")
      == CommandResult { stdout: "saved hard-7-key.svg\nsaved hard-7-sheet.svg\n" }
    expect read_file("class/7b/hard-7-sheet.svg") == run_command("sheet -s 7 -g hard").stdout
    expect read_file("class/7b/hard-7-key.svg") == run_command("key -s 7 -g hard").stdout
  })
}

test "a saved pair matches, and its mistake doesn't give itself away" with scenarios {
  (grade, seed, giveaway) = each(
    ("medium", 27, "by five years at most"),
    ("hard", 6, "by five years at most"),
    ("easy", 95, "Twenty years after King Kenric was crowned, King Osmund died."),
    ("medium", 60, "Nineteen years after King Rollo was crowned, King Edmer died."),
    ("easy", 116, "King Osmund died five years before the granaries burned."),
    ("easy", 231, "The earth shook eight years before Queen Fenna was crowned."),
    ("medium", 11, "During the reign of King Osmund, the bakers rebelled."),
    ("medium", 46, "Marby Bridge was finished during the reign of King Wystan."),
    ("hard", 53, "The whale was stranded during the reign of King Merrick."),
    ("hard", 277, "During the reign of King Rollo, the granaries burned."),
    ("easy", 325, "In the same year that King Kenric died, the great flood came."),
    ("easy", 461, "In the same year that King Tancred died, Brammere Tower was finished."),
  )
  with_tool(() => {
    (name, choice) = ("{grade}-{seed}", "--seed {seed} --grade {grade}")
    expect run_command("save puzzles {choice}")
      == CommandResult { stdout: "saved {name}-key.svg\nsaved {name}-sheet.svg\n" }
    expect read_file("puzzles/{name}-sheet.svg") == run_command("sheet {choice}").stdout

    key_page = run_command("key {choice}").stdout
    expect read_file("puzzles/{name}-key.svg") == key_page
    expect not key_page.contains(giveaway)
  })
}

test "a random puzzle can be made again from its number" with scenarios {
  with_tool(() => {
    seed = run_command("save out").stdout.split('-').list()[1]
    expect read_file("out/medium-{seed}-sheet.svg") == run_command("sheet -s {seed}").stdout
    expect read_file("out/medium-{seed}-key.svg") == run_command("key -s {seed}").stdout
  })
}

test "random puzzles differ, and their numbers are below a million" with scenarios {
  with_tool(() => {
    seeds =
      List.filled_by(20, _ => run_command("save out -g easy").stdout.split('-').list()[1].to_int())
    expect seeds.all(seed => seed is some(0..=999_999)) and Set.of(seeds).size == 20
  })
}

test "save replaces files of the same name, and leaves others alone" with scenarios {
  with_tool(() => {
    for name in ["easy-7-sheet.svg", "easy-7-key.svg", "easy-8-key.svg"] {
      write_file("out/{name}", "old")
    }

    expect run_command("save out -s 7 -g easy").exit_code == 0
    expect read_file("out/easy-7-sheet.svg") == run_command("sheet -s 7 -g easy").stdout
    expect read_file("out/easy-7-key.svg") == run_command("key -s 7 -g easy").stdout
    expect read_file("out/easy-8-key.svg") == "old"
  })
}

test "no sheet is saved if its key can't be" with scenarios {
  with_tool(() => {
    write_file("out/easy-7-key.svg/in-the-way", "")
    outcome = run_command("save out -s 7 -g easy")
    expect outcome.exit_code == 1 and outcome.stdout == ""
    expect read_file("out/easy-7-sheet.svg") is none
  })
}

test "save exits with 1 if it can't write" with scenarios {
  with_tool(() => {
    outcome = run_command("save taken")
    expect outcome.exit_code == 1 and outcome.stdout == "" and outcome.stderr.contains("taken")
  })
}

test "help is printed for the program, and for each command" with scenarios {
  with_tool(() => {
    for command in ["", "save", "sheet", "key"] {
      outcome = run_command("{command} --help")
      expect outcome.exit_code == 0 and outcome.stderr == ""
      expect outcome.stdout.starts_with("usage: historian {command}")
      expect outcome.stdout.ends_with("\n  -h, --help\n")
    }
  })
}

test "a wrong command line exits with 2" with scenarios {
  with_tool(() => {
    for arguments in [
      "",
      "save",
      "sheet",
      "key",
      "sheet -s x",
      "sheet --seed=-1",
      "sheet --seed 9223372036854775808",
      "sheet -s 1 -g brutal",
    ] {
      outcome = run_command(arguments)
      expect outcome.exit_code == 2 and outcome.stdout == "" and outcome.stderr != ""
    }
  })
}
