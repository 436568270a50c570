// These tests run the real main on a simulated machine.
import file_details
import server/scenarios { CommandResult, main_host, read_file, run_command, write_file }
import ./printed { blanks_in, groups, texts }
import ./seasoned_pupil

fn with_tool(scene: fn()) {
  scenarios.run(main, autostart: false, files: [("taken", "")], scene)
}

// These two expect just the pages that the pupil's and the teacher's tests read.
test "sheet prints the chosen puzzle, which is medium by default" with scenarios {
  grade = each(Grade.all)
  made = chronicle.compose(7, grade)
  with_tool(() => {
    expect run_command("sheet --seed 7 --grade {grade.name}")
      == CommandResult { stdout: sheet.draw(made.handout()).xml() }
    expect run_command("sheet -s 0").stdout.contains("Medium puzzle no. 0")
  })
}

test "key prints the key to the same puzzle" with scenarios {
  grade = each(Grade.all)
  with_tool(() => {
    expect run_command("key -s 7 -g {grade.name}")
      == CommandResult { stdout: key.draw(chronicle.compose(7, grade)).xml() }
    expect run_command("key -s 0").stdout.contains("Medium puzzle no. 0")
  })
}

test "save makes the folder, and writes a sheet and its key" with scenarios {
  with_tool(() => {
    expect run_command("save class/7b -s 7 -g hard")
      == CommandResult { stdout: "saved hard-7-key.svg\nsaved hard-7-sheet.svg\n" }
    expect read_file("class/7b/hard-7-sheet.svg") == run_command("sheet -s 7 -g hard").stdout
    expect read_file("class/7b/hard-7-key.svg") == run_command("key -s 7 -g hard").stdout
  })
}

test "a saved pair matches, and its mistake doesn't give itself away" with scenarios {
  (grade, seed, giveaway) = each(
    ("medium", 27, "by five years at most"),
    ("hard", 6, "by five years at most"),
    ("easy", 95, "Twenty years after King Kenric was crowned, King Osmund died."),
    ("medium", 60, "Nineteen years after King Rollo was crowned, King Edmer died."),
    ("easy", 116, "King Osmund died five years before the granaries burned."),
    ("easy", 231, "The earth shook eight years before Queen Fenna was crowned."),
    ("medium", 11, "During the reign of King Osmund, the bakers rebelled."),
    ("medium", 46, "Marby Bridge was finished during the reign of King Wystan."),
    ("hard", 53, "The whale was stranded during the reign of King Merrick."),
    ("hard", 277, "During the reign of King Rollo, the granaries burned."),
    ("easy", 325, "In the same year that King Kenric died, the great flood came."),
    ("easy", 461, "In the same year that King Tancred died, Brammere Tower was finished."),
  )
  with_tool(() => {
    (name, choice) = ("{grade}-{seed}", "--seed {seed} --grade {grade}")
    expect run_command("save puzzles {choice}")
      == CommandResult { stdout: "saved {name}-key.svg\nsaved {name}-sheet.svg\n" }
    expect read_file("puzzles/{name}-sheet.svg") == run_command("sheet {choice}").stdout

    key_page = run_command("key {choice}").stdout
    expect read_file("puzzles/{name}-key.svg") == key_page
    expect not key_page.contains(giveaway)
  })
}

test "a random puzzle can be made again from its number" with scenarios {
  with_tool(() => {
    seed = run_command("save out").stdout.split('-').list()[1]
    expect read_file("out/medium-{seed}-sheet.svg") == run_command("sheet -s {seed}").stdout
    expect read_file("out/medium-{seed}-key.svg") == run_command("key -s {seed}").stdout
  })
}

test "random puzzles differ, and their numbers are below a million" with scenarios {
  with_tool(() => {
    seeds =
      List.filled_by(20, _ => run_command("save out -g easy").stdout.split('-').list()[1].to_int())
    expect seeds.all(seed => seed is some(0..=999_999)) and Set.of(seeds).size == 20
  })
}

test "save replaces files of the same name, and leaves others alone" with scenarios {
  with_tool(() => {
    for name in ["easy-7-sheet.svg", "easy-7-key.svg", "easy-8-key.svg"] {
      write_file("out/{name}", "old")
    }

    expect run_command("save out -s 7 -g easy").exit_code == 0
    expect read_file("out/easy-7-sheet.svg") == run_command("sheet -s 7 -g easy").stdout
    expect read_file("out/easy-7-key.svg") == run_command("key -s 7 -g easy").stdout
    expect read_file("out/easy-8-key.svg") == "old"
  })
}

test "no sheet is saved if its key can't be" with scenarios {
  with_tool(() => {
    write_file("out/easy-7-key.svg/in-the-way", "")
    outcome = run_command("save out -s 7 -g easy")
    expect outcome.exit_code == 1 and outcome.stdout == ""
    expect read_file("out/easy-7-sheet.svg") is none
  })
}

test "save exits with 1 if it can't write" with scenarios {
  options = each("", "--seed 0")
  with_tool(() => {
    outcome = run_command("save taken {options}")
    expect outcome.exit_code == 1 and outcome.stdout == "" and outcome.stderr.contains("taken")
  })
}

test "help is printed for the program, and for each command" with scenarios {
  with_tool(() => {
    for command in ["", "save", "sheet", "key", "class"] {
      outcome = run_command("{command} --help")
      expect outcome.exit_code == 0 and outcome.stderr == ""
      expect outcome.stdout.starts_with("usage: historian {command}")
      expect outcome.stdout.ends_with("\n  -h, --help\n")
    }
  })
}

test "a wrong command line exits with 2" with scenarios {
  with_tool(() => {
    for arguments in [
      "",
      "save",
      "sheet",
      "key",
      "class",
      "class out",
      "sheet -s x",
      "sheet --seed=-1",
      "key --seed=-1",
      "sheet --seed 9223372036854775808",
      "sheet -s 1 -g brutal",
      "sheet --seed 7 --start 613",
      "sheet --seed 7 --start=613",
    ] {
      outcome = run_command(arguments)
      expect outcome.exit_code == 2 and outcome.stdout == "" and outcome.stderr != ""
    }
  })
}

const parts: List<Text> = ["answers", "keys", "sheets"]

fn run_class(list: [u8], options: Str) -> CommandResult {
  write_file("pupils.txt", list)
  run_command("class set pupils.txt {options}")
}

fn class_file(seed: Seed, part: Str) -> Text? { read_file("set/class-{seed}-{part}.html") }

fn report_of(seed: Seed, pupils: [Text]) -> CommandResult {
  lines = pupils + parts.map(part => "saved class-{seed}-{part}.html")
  CommandResult { stdout: lines.join("\n") + "\n" }
}

test "class names each pupil's puzzle, and a longer list changes none of them" with scenarios {
  six: List<Text> = [
    "Ada: medium no. 19",
    "Ben: medium no. 2019",
    "Cleo: medium no. 6019",
    "Dev: medium no. 7019",
    "Esme: medium no. 8019",
    "Finn: medium no. 9019",
  ]
  more: List<Text> = [
    "Gus: easy no. 10019",
    "Hana: hard no. 13019",
    "Ivo: medium no. 14019",
    "Jun: medium no. 15019",
    "Kit: medium no. 18019",
    "Lena: medium no. 20019",
  ]
  list = "Ada\nBen\nCleo\nDev\nEsme\nFinn\n"
  with_tool(() => {
    expect run_class(list, "--seed 19") == report_of(19, six)
    expect run_class("{list}Gus: easy\nHana: hard\nIvo\nJun\nKit\nLena", "--seed 19")
      == report_of(19, six + more)
  })
}

test "class reads an untidy list" with scenarios {
  list = "\u{feff}Okafor, Ada: Hard\r\n\r\n  Zoë O'Neill  \r\nSam\t\r\n \t\r\nSam\tMEDIUM\r\n"
    + "<b>Tom & \"Tim\"</b>:\r\nNguyễn Thị Hoa : hard \r\nhard\r\n"
  with_tool(() => {
    expect run_class(list, "-s 1 -g easy") == report_of(1, [
      "Okafor, Ada: hard no. 1",
      "Zoë O'Neill: easy no. 1001",
      "Sam: easy no. 3001",
      "Sam: medium no. 4001",
      "<b>Tom & \"Tim\"</b>: easy no. 7001",
      "Nguyễn Thị Hoa: hard no. 8001",
      "hard: easy no. 9001",
    ])
  })
}

test "class ignores lines and margins that only look blank" with scenarios {
  list = "Ada\n\u{a0}\n\u{3000}\u{200b}\n\u{feff}\nBen\u{a0}Ali:\u{2009}easy\u{a0}\n\u{feff}Cleo\u{202f}\n"
  with_tool(() => {
    expect run_class(list, "--seed 7")
      == report_of(7, ["Ada: medium no. 7", "Ben\u{a0}Ali: easy no. 1007", "Cleo: medium no. 2007"])

    outcome = run_class("Ada\n\u{200b}\n\u{a0}\thard\n", "--seed 7")
    expect outcome.exit_code == 2 and outcome.stdout == "" and outcome.stderr.contains("line 3")
  })
}

test "class takes the longest names and the highest seed" with scenarios {
  (wide, accented, seed) = ("W".repeat(40), "é".repeat(40), Int.max_value())
  with_tool(() => {
    expect run_class("{wide}\n{accented}\nAda\n", "--seed {seed} --grade hard") == report_of(seed, [
      "{wide}: hard no. {seed}",
      "{accented}: hard no. 1999",
      "Ada: hard no. 3999",
    ])
  })
}

test "a class's numbers go round to 0 after the highest" with scenarios {
  seed = Int.max_value() - 999
  with_tool(() => {
    write_file("set/class-{seed}-sheets.html", "old")
    expect run_class("Ada: easy\nBen\nCleo: medium\n", "-s {seed} -g hard --start")
      == report_of(seed, ["Ada: easy no. {seed}", "Ben: hard no. 0", "Cleo: medium no. 1000"])
  })
}

test "class exits with 2 for a bad list or none, and doesn't even make the folder" with scenarios {
  crowd = List.filled_by(201, at => "P{at + 1}\n").join("")
  with_tool(() => {
    for (list, complaint) in [
      (Text("Ada: easy\n\nBen: tricky\n: hard\n"), "line 3 "),
      ("Ada\n{"W".repeat(41)}\n", "line 2 "),
      (Text("Ada\n\nB\u{7}en\n"), "line 3 "),
      (Text("\n  \n"), "no pupils"),
      (crowd, "more than 200 pupils"),
    ] {
      outcome = run_class(list, "--seed 7")
      expect outcome.exit_code == 2 and outcome.stdout == "" and outcome.stderr.contains(complaint)
    }

    for options in ["", "--seed 7"] {
      outcome = run_command("class set lost.txt {options}")
      expect outcome.exit_code == 2 and outcome.stdout == "" and outcome.stderr.contains("lost.txt")
    }

    expect not main_host().run_function(() => io.exists("set"))
  })
}

// Returns what `sheet` or `key` prints for each pupil, with their name put in above its last words.
fn pages_by_hand(command: Str, pupils: [(Str, Str, Int)]) -> Text {
  pupils
    .map(((name, grade, number)) => {
      var lines = run_command("{command} -s {number} -g {grade}").stdout.lines().map(it => Text(it))
      lines.insert(lines.size - 2, name)
      lines.join("\n") + "\n"
    })
    .join("")
}

// Returns a file's pages, with each name's element cut down to its words.
fn pages_in(file: Str) -> Text {
  body =
    (file.cut_text("<body>\n").1 else panic("there's no body")).trim_suffix("</body>\n</html>\n")
  body.lines().map(line => (texts(line, `class="name"`).first() else line) + "\n").join("")
}

test "a class's files have each pupil's own puzzle, in order, and nothing else" with scenarios {
  pupils = [("Sam", "hard", 1), ("Zoë", "easy", 1001), ("Sam", "easy", 3001)]
  with_tool(() => {
    expect run_class("Sam: hard\nZoë\nSam", "-s 1 -g easy").exit_code == 0
    [answer_file, key_file, sheet_file] =
      parts.filter_map(part => class_file(1, part)) else panic("a file is missing")
    expect pages_in(key_file) == pages_by_hand("key", pupils)
    expect pages_in(sheet_file) == pages_by_hand("sheet", pupils)
    expect groups(answer_file, "pupil").map(entry => texts(entry)[..2].join(", "))
      == ["Sam, Hard puzzle no. 1", "Zoë, Easy puzzle no. 1001", "Sam, Easy puzzle no. 3001"]

    // What's around the sheets knows nothing of their puzzles, so it can't give an answer away.
    expect sheet_file.cut_text("<svg").0
      == booklet.bind("Sheets for class no. 1", []).cut_text("</body>").0
  })
}

test "a random class is medium, and can be dealt again from its first number" with scenarios {
  with_tool(() => {
    outcomes = List.filled_by(3, _ => run_class("Ada\nBen", ""))
    seeds = outcomes.filter_map(it => it.stdout.lines()[0].trim_prefix("Ada: medium no. ").to_int())
    expect Set.of(seeds).size == 3 and seeds.all(seed => 0 <= seed < 1_000_000)
    expect run_class("Ada\nBen", "-s {seeds[0]}") == outcomes[0]
  })
}

fn saved_class() -> List<Text?> { parts.map(part => class_file(7, part)) }

test "class replaces files of the same name, and leaves others alone" with scenarios {
  with_tool(() => {
    _ = run_class("Ada", "-s 7")
    fresh = saved_class()
    write_file("set/class-70-sheets.html", "old")
    _ = run_class("Ben\nCleo", "-s 7 -g hard")
    expect run_class("Ada", "-s 7").exit_code == 0 and saved_class() == fresh
    expect class_file(70, "sheets") == "old"

    expect run_class("Ben: tricky", "-s 7").exit_code == 2 and saved_class() == fresh
  })
}

fn set_mode(path: Path, mode: Int) {
  main_host().run_function(() => file_details.chmod(path, mode))
}

fn mode_of(path: Path) -> Int? {
  main_host().run_function(() => file_details.metadata(path, follow: false)?.mode)
}

test "a class's private files are still private after it's run again" with scenarios {
  with_tool(() => {
    _ = run_class("Ada", "-s 7")
    for part in parts { set_mode("set/class-7-{part}.html", 0o600) }
    expect run_class("Ben", "-s 7").exit_code == 0
    for part in parts { expect mode_of("set/class-7-{part}.html") == 0o600 }
  })
}

fn names_in(folder: Path) -> List<Text> { main_host().run_function(() => io.list_names(folder)) }

// The owner can always read and write, or the file wouldn't be replaced.
type Mode = Int where 0o600 <= it <= 0o777

test "every file that's replaced keeps its own permissions" (modes: [Mode; 3]) with scenarios {
  command = each("save set -s 7 -g easy", "class set pupils.txt -s 7 -g easy")
  with_tool(() => {
    write_file("pupils.txt", "Ada")
    _ = run_command(command)
    names = names_in("set")
    for at, name in names { set_mode("set/{name}", modes[at]) }
    expect run_command(command).exit_code == 0 and names_in("set") == names
    for at, name in names { expect mode_of("set/{name}") == modes[at] }
  })
}

test "whatever fails, private sheets are still private after the next run" with scenarios {
  with_tool(() => {
    _ = run_class("Ada", "-s 7 -g easy")
    set_mode("set/class-7-sheets.html", 0o600)
    main_host().run_function(() => io.sync("set/class-7-sheets.html"))

    _ = simulate(() => run_command("class set pupils.txt -s 7 -g easy"))
    for name in names_in("set") {
      has_sheets = read_file("set/{name}") is some(file) and file.contains("Sheets for class")
      if has_sheets { expect mode_of("set/{name}") == 0o600 }
    }

    expect run_command("class set pupils.txt -s 7 -g easy").exit_code == 0
    expect mode_of("set/class-7-sheets.html") == 0o600
    expect names_in("set") == parts.map(part => "class-7-{part}.html")
  })
}

test "no sheets are left if the answers or the keys can't be saved" with scenarios {
  part = each("answers", "keys")
  with_tool(() => {
    write_file("set/class-7-sheets.html", "old")
    write_file("set/class-7-{part}.html/in-the-way", "")
    outcome = run_class("Ada", "-s 7")
    expect outcome.exit_code == 1 and outcome.stdout == ""
    expect outcome.stderr.contains("class-7-{part}.html")
    expect class_file(7, "sheets") is none
  })
}

test "nor are any that an earlier run left in its draft" with scenarios {
  with_tool(() => {
    write_file("set/.class-7-sheets.draft", "old")
    write_file("set/class-7-keys.html/in-the-way", "")
    expect run_class("Ada", "-s 7").exit_code == 1
    expect read_file("set/.class-7-sheets.draft") == ""
  })
}

test "nothing changes if the earlier sheets can't be replaced" with scenarios {
  is_folder = each(true, false)
  with_tool(() => {
    _ = run_class("Ada", "-s 7")
    main_host().run_function(() => {
      if is_folder {
        io.remove("set/class-7-sheets.html")
        io.make_folders("set/class-7-sheets.html")
      } else {
        file_details.chmod("set/class-7-sheets.html", 0o444)
      }
    })

    before = saved_class()
    outcome = run_class("Ben", "-s 7")
    expect outcome.exit_code == 1 and outcome.stdout == "" and saved_class() == before
    expect run_command("class taken pupils.txt").exit_code == 1
  })
}

test "nothing changes if they're a link, whose permissions couldn't be kept" with scenarios {
  with_tool(() => {
    _ = run_class("Ada", "-s 7")
    main_host().run_function(() => {
      io.rename("set/class-7-sheets.html", "set/kept.html")
      file_details.make_symlink("kept.html", "set/class-7-sheets.html")
    })

    before = saved_class()
    outcome = run_class("Ben", "-s 7")
    expect outcome.exit_code == 1 and outcome.stdout == "" and saved_class() == before
  })
}

test "whatever fails, any sheets that are left match the answers and the keys" with scenarios {
  with_tool(() => {
    _ = run_class("Ada", "-s 7 -g easy")
    later = saved_class()
    _ = run_class("Ben", "-s 7")
    earlier = saved_class()
    write_file("pupils.txt", "Ada")

    outcome = simulate(() => run_command("class set pupils.txt -s 7 -g easy"))
    left = saved_class()
    expect left[2] is none or left == earlier or left == later
    if outcome.exit_code == 0 or outcome.stdout != "" { expect left == later }
  })
}

test "two classes that are saved at once don't get mixed" with scenarios {
  with_tool(() => {
    write_file("a.txt", "Ada: easy")
    write_file("b.txt", "Ben")
    scenarios.check_concurrent("class set a.txt -s 7", "class set b.txt -s 7")
  })
}

// Returns the place and the year of each blank that isn't empty.
fn filled_in(page: Str) -> List<(Int, Text)> {
  var found = List<(Int, Text)>()
  for at, year in blanks_in(page) {
    if year != "" { found.push((at, year)) }
  }

  found
}

test "--start fills in one blank of a saved or printed sheet, and leaves its key alone"
    with scenarios {
  (options, name, year) = each(
    ("--seed 2 --grade easy --start", "easy-2", "848"),
    ("--start --seed 7", "medium-7", "613"),
    ("-s 22 --start -g hard", "hard-22", "615"),
  )
  with_tool(() => {
    expect run_command("save puzzles {options}")
      == CommandResult { stdout: "saved {name}-key.svg\nsaved {name}-sheet.svg\n" }
    page = run_command("sheet {options}").stdout
    expect read_file("puzzles/{name}-sheet.svg") == page
    expect filled_in(page) == [(0, Text(year))]

    plain_key = run_command("key {options.replace("--start", "")}")
    expect read_file("puzzles/{name}-key.svg") == plain_key.stdout
    expect run_command("key {options}") == plain_key
  })
}

test "--start fills in a year for each pupil, and changes nothing else of a class" with scenarios {
  list = "Ada: easy\n\tBen\nCleo: hard\n"
  pupils = [("Ada", "easy", 97), ("Ben", "medium", 1097), ("Cleo", "hard", 3097)]
  report = report_of(97, ["Ada: easy no. 97", "Ben: medium no. 1097", "Cleo: hard no. 3097"])
  with_tool(() => {
    expect run_class(list, "--seed 97") == report
    plain = (class_file(97, "answers"), class_file(97, "keys"))
    expect run_class(list, "--seed 97 --start") == report
    expect (class_file(97, "answers"), class_file(97, "keys")) == plain

    sheets = pages_in(class_file(97, "sheets") else panic("there are no sheets"))
    expect sheets == pages_by_hand("sheet --start", pupils)
    expect sheets.split_text("<svg ").list()[1..].map(page => filled_in(page))
      == [[(0, "769")], [(0, "742")], [(0, "473")]]

    outcome = run_class("Ada\n\tHard\n", "--seed 97 --start")
    expect outcome.exit_code == 2 and outcome.stdout == "" and outcome.stderr.contains("line 2")
  })
}

test "a sheet that can have no start is left as it is, and the teacher is told" with scenarios {
  command = each("sheet", "save set") + " -s 102 -g hard"
  notice = "historian: hard no. 102 has no year filled in, since it would give too much away\n"
  with_tool(() => {
    plain = run_command(command)
    saved = read_file("set/hard-102-sheet.svg")
    expect plain.stderr == ""
    expect run_command("{command} --start")
      == CommandResult { stdout: plain.stdout, stderr: notice }
    expect read_file("set/hard-102-sheet.svg") == saved
  })
}

fn warning_about(puzzle_name: Str) -> Text {
  "historian: {puzzle_name} is weak, since its scraps hint at the answer\n"
}

test "a number with a ruler hint can be asked for, but only key is silent about it" with scenarios {
  seed = each(14, 371)
  made = chronicle.compose(seed, :medium)
  (page, key_page) = (sheet.draw(made.handout()).xml(), key.draw(made).xml())
  (name, warning) = ("medium-{seed}", warning_about("medium no. {seed}"))
  with_tool(() => {
    expect run_command("save puzzles --seed {seed} --grade medium")
      == CommandResult { stdout: "saved {name}-key.svg\nsaved {name}-sheet.svg\n", stderr: warning }
    expect read_file("puzzles/{name}-sheet.svg") == page
    expect read_file("puzzles/{name}-key.svg") == key_page
    expect run_command("sheet -s {seed}") == CommandResult { stdout: page, stderr: warning }
    expect run_command("key -s {seed}") == CommandResult { stdout: key_page }

    started = run_command("sheet -s {seed} --start")
    expect started.stderr == warning and filled_in(started.stdout).map(it => it.0) == [0]
  })
}

test "class passes over a number with a ruler hint, even the seed, and says nothing"
    with scenarios {
  seed = each(14, 371)
  with_tool(() => {
    expect run_class("Ada", "-s {seed}") == report_of(seed, ["Ada: medium no. {seed + 1000}"])
  })
}

test "no number that save picks is one that the pupil finds weak" with scenarios {
  (grade, option) = (each(Grade.all), each("", "--start"))
  with_tool(() => {
    for _ in 0..100 {
      outcome = run_command("save out -g {grade.name} {option}")
      seed = outcome.stdout.split('-').list()[1].to_int() else panic("nothing was saved")
      expect not seasoned_pupil.finds_weak(seed, grade)
      expect outcome.stderr == ""
    }
  })
}

test "sheet warns of just the numbers in which the pupil sees a ruler hint" with scenarios {
  (grade, first) = (each(Grade.all), each(0..4) * 50)
  with_tool(() => {
    for seed in first..first + 50 {
      warning = warning_about("{grade.name} no. {seed}")
      expect run_command("sheet -s {seed} -g {grade.name}").stderr
        == if seasoned_pupil.sees_ruler_hint(seed, grade) { warning } else { "" }
    }
  })
}

test "a random class's seed isn't weak at the first pupil's grade, so it's their number"
    with scenarios {
  with_tool(() => {
    for _ in 0..40 {
      outcome = run_class("Ada: medium", "-g easy")
      number = outcome.stdout.lines()[0].trim_prefix("Ada: medium no. ")
      seed = number.to_int() else panic("nothing was dealt")
      expect outcome == report_of(seed, ["Ada: medium no. {seed}"])
      expect not seasoned_pupil.finds_weak(seed, :medium)
    }
  })
}

test "a start never moves from the first blank, which would point to the mistake" with scenarios {
  (grade, seed) = each(("easy", 117), ("easy", 219), ("easy", 562), ("medium", 347), ("hard", 58))
  (name, choice) = ("{grade}-{seed}", "--seed {seed} --grade {grade}")
  with_tool(() => {
    outcome = run_command("save puzzles {choice} --start")
    expect read_file("puzzles/{name}-sheet.svg") == run_command("sheet {choice}").stdout
    expect outcome.exit_code == 0 and outcome.stderr.contains("{grade} no. {seed} has no year")
    expect outcome.stdout == "saved {name}-key.svg\nsaved {name}-sheet.svg\n"
  })
}

test "every pupil gets a start in the first blank, and the same puzzle without one" with scenarios {
  (list, seed, grade, dealt) = each(
    (
      "Ada\nBen\nCleo: medium\n",
      117,
      "easy",
      ["easy no. 1117", "easy no. 2117", "medium no. 3117"],
    ),
    (
      "Ada\nBen\nCleo: hard\n",
      14,
      "medium",
      ["medium no. 1014", "medium no. 3014", "hard no. 4014"],
    ),
    (
      "Ada\nBen: hard\nCleo\n",
      371,
      "medium",
      ["medium no. 1371", "hard no. 3371", "medium no. 5371"],
    ),
  )
  report = report_of(seed, ["Ada: {dealt[0]}", "Ben: {dealt[1]}", "Cleo: {dealt[2]}"])
  with_tool(() => {
    expect run_class(list, "--seed {seed} --grade {grade}") == report
    expect run_class(list, "--seed {seed} --grade {grade} --start") == report
    sheets = pages_in(class_file(seed, "sheets") else panic("there are no sheets"))
    expect sheets.split_text("<svg ").list()[1..].map(page => filled_in(page).map(it => it.0))
      == [[0], [0], [0]]
  })
}

test "an easy number with a year that's far from the start gets none, and isn't dealt"
    with scenarios {
  with_tool(() => {
    (plain, started) =
      (run_command("sheet -s 562 -g easy"), run_command("sheet -s 562 -g easy --start"))
    expect filled_in(started.stdout) == [] and started.stdout == plain.stdout
    expect started.exit_code == 0 and started.stderr.contains("easy no. 562 has no year")
    expect plain.stderr == ""
    expect run_class("Ada\nBen\nCleo\n", "--seed 562 --grade easy")
      == report_of(562, ["Ada: easy no. 1562", "Ben: easy no. 2562", "Cleo: easy no. 3562"])
  })
}

test "a number that's weak in both ways gets both warnings" with scenarios {
  notice = "historian: hard no. 185 has no year filled in, since it would give too much away\n"
  with_tool(() => {
    expect run_command("save class/7b -s 185 -g hard --start") == CommandResult {
      stdout: "saved hard-185-key.svg\nsaved hard-185-sheet.svg\n",
      stderr: warning_about("hard no. 185") + notice,
    }
  })
}
