// Runs `class`, and checks what it deals, prints and draws.
import io
import server/scenarios { CommandResult, main_host, read_file, run_command, write_file }
import ./booklet
import ./chronicle { Seed }
import ./main { expect_failure, filled_in, saved, seed_saved_by, with_tool }
import ./printed { groups, texts }
import ./seasoned_pupil

pub const parts: List<Text> = ["answers", "keys", "sheets"]

pub fn run_class(list: [u8], options: Str) -> CommandResult {
  write_file("pupils.txt", list)
  run_command("class set pupils.txt {options}")
}

pub fn class_file(seed: Seed, part: Str) -> Text? { read_file("set/class-{seed}-{part}.html") }

fn report_of(seed: Seed, pupils: [Text]) -> CommandResult {
  names = parts.map(part => "class-{seed}-{part}.html")
  CommandResult { stdout: pupils.join("\n") + "\n" + saved(names) }
}

// Returns what's filled in on each pupil's sheet.
fn filled_in_sheets(seed: Seed) -> List<List<(Int, Text)>> {
  sheets = pages_in(class_file(seed, "sheets") else panic("there are no sheets"))
  sheets.split_text("<svg ").list()[1..].map(page => filled_in(page))
}

// Reading the list

test "class reads an untidy list" with scenarios {
  list = "\u{feff}Okafor, Ada: Hard\r\n\r\n  Zoë O'Neill  \r\nSam\t\r\n \t\r\nSam\tMEDIUM\r\n"
    + "<b>Tom & \"Tim\"</b>:\r\nNguyễn Thị Hoa : hard \r\nhard\r\n"
  with_tool(() => {
    expect run_class(list, "-s 1 -g easy") == report_of(1, [
      "Okafor, Ada: hard no. 1",
      "Zoë O'Neill: easy no. 1001",
      "Sam: easy no. 3001",
      "Sam: medium no. 4001",
      "<b>Tom & \"Tim\"</b>: easy no. 7001",
      "Nguyễn Thị Hoa: hard no. 8001",
      "hard: easy no. 9001",
    ])
  })
}

test "class ignores lines and margins that only look blank" with scenarios {
  list = "Ada\n\u{a0}\n\u{3000}\u{200b}\n\u{feff}\nBen\u{a0}Ali:\u{2009}easy\u{a0}\n\u{feff}Cleo\u{202f}\n"
  with_tool(() => {
    expect run_class(list, "--seed 7")
      == report_of(7, ["Ada: medium no. 7", "Ben\u{a0}Ali: easy no. 1007", "Cleo: medium no. 2007"])

    expect_failure(run_class("Ada\n\u{200b}\n\u{a0}\thard\n", "--seed 7"), 2, "line 3")
  })
}

test "class takes the longest names and the highest seed" with scenarios {
  (wide, accented, seed) = ("W".repeat(40), "é".repeat(40), Int.max_value())
  with_tool(() => {
    expect run_class("{wide}\n{accented}\nAda\n", "--seed {seed} --grade hard") == report_of(seed, [
      "{wide}: hard no. {seed}",
      "{accented}: hard no. 1999",
      "Ada: hard no. 3999",
    ])
  })
}

test "class exits with 2 for a bad list or none, and doesn't even make the folder" with scenarios {
  crowd = List.filled_by(201, at => "P{at + 1}\n").join("")
  with_tool(() => {
    for (list, complaint) in [
      (Text("Ada: easy\n\nBen: tricky\n: hard\n"), "line 3 "),
      ("Ada\n{"W".repeat(41)}\n", "line 2 "),
      (Text("Ada\n\nB\u{7}en\n"), "line 3 "),
      (Text("\n  \n"), "no pupils"),
      (crowd, "more than 200 pupils"),
    ] {
      expect_failure(run_class(list, "--seed 7"), 2, complaint)
    }

    for options in ["", "--seed 7"] {
      expect_failure(run_command("class set lost.txt {options}"), 2, "lost.txt")
    }

    expect_failure(run_class("Ada\n\tHard\n", "--seed 97 --start"), 2, "line 2")
    expect not main_host().run_function(() => io.exists("set"))
  })
}

// Dealing

test "the class in README.md is dealt as it shows" with scenarios {
  with_tool(() => {
    expect run_class("Okafor, Ada: Hard\nZoë O'Neill\nSam\n", "--seed 1 --grade easy")
      == report_of(1, [
        "Okafor, Ada: hard no. 1",
        "Zoë O'Neill: easy no. 1001",
        "Sam: easy no. 3001",
      ])
  })
}

test "class names each pupil's puzzle, and a longer list changes none of them" with scenarios {
  six: List<Text> = [
    "Ada: medium no. 19",
    "Ben: medium no. 2019",
    "Cleo: medium no. 6019",
    "Dev: medium no. 7019",
    "Esme: medium no. 8019",
    "Finn: medium no. 9019",
  ]
  more: List<Text> = [
    "Gus: easy no. 10019",
    "Hana: hard no. 13019",
    "Ivo: medium no. 14019",
    "Jun: medium no. 15019",
    "Kit: medium no. 18019",
    "Lena: medium no. 20019",
  ]
  list = "Ada\nBen\nCleo\nDev\nEsme\nFinn\n"
  with_tool(() => {
    expect run_class(list, "--seed 19") == report_of(19, six)
    expect run_class("{list}Gus: easy\nHana: hard\nIvo\nJun\nKit\nLena", "--seed 19")
      == report_of(19, six + more)
  })
}

test "a class's numbers go round to 0 after the highest" with scenarios {
  seed = Int.max_value() - 999
  with_tool(() => {
    write_file("set/class-{seed}-sheets.html", "old")
    expect run_class("Ada: easy\nBen\nCleo: medium\n", "-s {seed} -g hard --start")
      == report_of(seed, ["Ada: easy no. {seed}", "Ben: hard no. 0", "Cleo: medium no. 1000"])
  })
}

test "class passes over a number with a ruler hint, even the seed, and says nothing"
    with scenarios {
  seed = each(14, 371)
  with_tool(() => {
    expect run_class("Ada", "-s {seed}") == report_of(seed, ["Ada: medium no. {seed + 1000}"])
  })
}

test "from a weak seed, every pupil gets a start, and the same puzzle without one" with scenarios {
  (list, seed, grade, dealt) = each(
    (
      "Ada\nBen\nCleo: medium\n",
      117,
      "easy",
      ["easy no. 1117", "easy no. 2117", "medium no. 3117"],
    ),
    ("Ada\nBen\nCleo\n", 562, "easy", ["easy no. 1562", "easy no. 2562", "easy no. 3562"]),
    (
      "Ada\nBen\nCleo: hard\n",
      14,
      "medium",
      ["medium no. 1014", "medium no. 3014", "hard no. 4014"],
    ),
    (
      "Ada\nBen: hard\nCleo\n",
      371,
      "medium",
      ["medium no. 1371", "hard no. 3371", "medium no. 5371"],
    ),
  )
  report = report_of(seed, ["Ada: {dealt[0]}", "Ben: {dealt[1]}", "Cleo: {dealt[2]}"])
  with_tool(() => {
    expect run_class(list, "--seed {seed} --grade {grade}") == report
    expect run_class(list, "--seed {seed} --grade {grade} --start") == report
    expect filled_in_sheets(seed).map(filled => filled.map(it => it.0)) == [[0], [0], [0]]
  })
}

test "a random class is medium, and can be dealt again from its first number" with scenarios {
  with_tool(() => {
    outcomes = List.filled_by(3, _ => run_class("Ada\nBen", ""))
    seeds = outcomes.map(outcome => seed_saved_by(outcome))
    for at, seed in seeds {
      expect outcomes[at].stdout.lines()[0] == "Ada: medium no. {seed}"
    }

    expect Set.of(seeds).size == 3 and seeds.all(seed => 0 <= seed < 1_000_000)
    expect run_class("Ada\nBen", "-s {seeds[0]}") == outcomes[0]
  })
}

test "a random class's seed isn't weak at the first pupil's grade, so it's their number"
    with scenarios {
  with_tool(() => {
    for _ in 0..40 {
      outcome = run_class("Ada: medium", "-g easy")
      seed = seed_saved_by(outcome)
      expect outcome == report_of(seed, ["Ada: medium no. {seed}"])
      expect not seasoned_pupil.finds_weak(seed, :medium)
    }
  })
}

// The pages

// Returns what `sheet` or `key` prints for each pupil, with their name put in above its last words.
fn pages_by_hand(command: Str, pupils: [(Str, Str, Int)]) -> Text {
  pupils
    .map(((name, grade, number)) => {
      var lines = run_command("{command} -s {number} -g {grade}").stdout.lines().map(it => Text(it))
      lines.insert(lines.size - 2, name)
      lines.join("\n") + "\n"
    })
    .join("")
}

// Returns a file's pages, with each name's element cut down to its words.
fn pages_in(file: Str) -> Text {
  body =
    (file.cut_text("<body>\n").1 else panic("there's no body")).trim_suffix("</body>\n</html>\n")
  body.lines().map(line => (texts(line, `class="name"`).first() else line) + "\n").join("")
}

test "a class's files have each pupil's own puzzle, in order, and nothing else" with scenarios {
  pupils = [("Sam", "hard", 1), ("Zoë", "easy", 1001), ("Sam", "easy", 3001)]
  with_tool(() => {
    expect run_class("Sam: hard\nZoë\nSam", "-s 1 -g easy").exit_code == 0
    [answer_file, key_file, sheet_file] =
      parts.filter_map(part => class_file(1, part)) else panic("a file is missing")
    expect pages_in(key_file) == pages_by_hand("key", pupils)
    expect pages_in(sheet_file) == pages_by_hand("sheet", pupils)
    expect groups(answer_file, "pupil").map(entry => texts(entry)[..2].join(", "))
      == ["Sam, Hard puzzle no. 1", "Zoë, Easy puzzle no. 1001", "Sam, Easy puzzle no. 3001"]

    // What's around the sheets knows nothing of their puzzles, so it can't give an answer away.
    expect sheet_file.cut_text("<svg").0
      == booklet.bind("Sheets for class no. 1", []).cut_text("</body>").0
  })
}

test "--start fills in a year for each pupil, and changes nothing else of a class" with scenarios {
  list = "Ada: easy\n\tBen\nCleo: hard\n"
  pupils = [("Ada", "easy", 97), ("Ben", "medium", 1097), ("Cleo", "hard", 3097)]
  report = report_of(97, ["Ada: easy no. 97", "Ben: medium no. 1097", "Cleo: hard no. 3097"])
  with_tool(() => {
    expect run_class(list, "--seed 97") == report
    plain = (class_file(97, "answers"), class_file(97, "keys"))
    expect run_class(list, "--seed 97 --start") == report
    expect (class_file(97, "answers"), class_file(97, "keys")) == plain

    sheets = pages_in(class_file(97, "sheets") else panic("there are no sheets"))
    expect sheets == pages_by_hand("sheet --start", pupils)
    expect filled_in_sheets(97) == [[(0, "769")], [(0, "742")], [(0, "473")]]
  })
}
