import cli
import io
import system
import ./answers
import ./booklet
import ./chronicle { Chronicle, Seed }
import ./class_files { ClassFiles }
import ./dealer { Seat }
import ./key
import ./puzzle { Grade }
import ./roster
import ./sheet
import ./start
import ./weakness

// Any other way to print ends the program with a code of its own if the output is lost. The two
// functions of cli are only left to report a wrong command line, which goes to standard error.
claim never uses Console except [io.write_stdout, cli.read, cli.report]

// Any other way to pick a number could pick a weak one. A lock only picks how long to wait.
claim never uses Random except [random_seed, io.lock]

// Makes chronology puzzles in which just one scrap of a chronicle can be the mistake.
type Command =
  | save(folder: cli.File, SaveChoice)  // save a sheet and its key in a folder, as SVG
  | sheet(Choice)                       // print the pupil's sheet, as SVG
  | key(Choice)                         // print the teacher's key, as SVG
  // save a different puzzle for each pupil in a list, as HTML
  | class(folder: cli.File, list: cli.File, ClassChoice)

data Choice {
  seed: Seed,              // the puzzle's number
  grade: Grade = :medium,  // how hard it is
  start: Bool,             // fill in one year on the sheet, and leave the key as it is
}

data SaveChoice {
  seed: Seed?,             // the puzzle's number, which is random if it's left out
  grade: Grade = :medium,  // how hard it is
  start: Bool,             // fill in one year on the sheet, and leave the key as it is
}

data ClassChoice {
  seed: Seed?,             // the number to deal from, which is random if it's left out
  grade: Grade = :medium,  // how hard it is, for a pupil with no grade in the list
  start: Bool,             // fill in one year on each sheet
}

Command is cli.Cli
Choice is cli.Cli { seed as "-s --seed N", grade as "-g --grade" }
SaveChoice is cli.Cli { seed as "-s --seed N", grade as "-g --grade" }
ClassChoice is cli.Cli { seed as "-s --seed N", grade as "-g --grade" }

// A random puzzle's number is short enough to copy from a printed sheet.
const random_seeds = 1_000_000

fn random_seed(grade: Grade) -> Seed {
  claim not weakness.is_weak(chronicle.compose(result, grade))

  loop {
    seed = Random.below(random_seeds)
    if not weakness.is_weak(chronicle.compose(seed, grade)) { return seed }
  }
}

fn warn_about(made: Chronicle, fault: LogLine) {
  Log.line("historian: {system.unquoted_line(made.label())} {fault}")
}

// The teacher is told if a start is wanted and the puzzle can't have one.
fn start_for(made: Chronicle, wants_start: Bool) -> Int? {
  claim result == if wants_start { start.choose(made) } else { none }

  if not wants_start { return none }
  chosen = start.choose(made)
  if chosen is none {
    warn_about(made, "has no year filled in, since it would give too much away")
  }

  chosen
}

fn sheet_of(made: Chronicle, wants_start: Bool) -> Text {
  if weakness.has_ruler_hint(made) {
    warn_about(made, "is weak, since its scraps hint at the answer")
  }

  sheet.draw(made.handout(), start_for(made, wants_start)).xml()
}

fn saving_report(names: [Text]) -> Text { names.map(name => "saved {name}\n").join("") }

// The files are named for the puzzle, so a sheet never sits beside another puzzle's key. The key
// comes first, so that a failure leaves no sheet without one. The report comes last, so that losing
// it costs no page.
fn save(folder: Path, choice: SaveChoice) {
  made = chronicle.compose(choice.seed else random_seed(choice.grade), choice.grade)
  stem = "{choice.grade.name}-{made.seed}"
  (key_name, sheet_name) = ("{stem}-key.svg", "{stem}-sheet.svg")
  io.make_folders(folder)
  (key_page, sheet_page) = (key.draw(made).xml(), sheet_of(made, choice.start))
  io.save("{folder}/{key_name}", key_page)
  io.save("{folder}/{sheet_name}", sheet_page)
  io.write_stdout(saving_report([key_name, sheet_name]))
}

// This is kept apart from a failure to write, which has another exit code.
type Unreadable { cause: io.Error }

fn read_pupils(list: Path, usual: Grade) -> List<roster.Pupil> {
  bytes = io.read(list) catch cause { fail Unreadable { cause } }
  roster.read(bytes, usual)
}

fn draw_class(seats: [Seat], seed: Seed, wants_start: Bool) -> ClassFiles {
  reference = "class no. {seed}"
  keys = seats.map(seat => key.draw(seat.made, seat.name))
  sheets =
    seats.map(seat => sheet.draw(seat.made.handout(), start_for(seat.made, wants_start), seat.name))
  ClassFiles {
    answers: booklet.bind("Answers for {reference}", answers.draw(seats, reference)),
    keys: booklet.bind("Keys for {reference}", keys),
    sheets: booklet.bind("Sheets for {reference}", sheets),
  }
}

fn seating_report(seats: [Seat]) -> Text {
  seats.map(seat => "{seat.name}: {seat.made.label()}\n").join("")
}

fn save_class(folder: Path, list: Path, choice: ClassChoice) {
  claim before io.make_folders(_) { read_pupils returned _ }

  pupils = read_pupils(list, choice.grade)
  seed = choice.seed else random_seed(pupils[0].grade)
  seats = dealer.deal(pupils, seed)
  class_files.save(draw_class(seats, seed, choice.start), folder, seed, names => {
    io.write_stdout(seating_report(seats) + saving_report(names))
  })
}

fn run(command: Command) {
  match command {
    :save(folder, choice) => save(folder.path(), choice)
    :sheet(choice) =>
      io.write_stdout(sheet_of(chronicle.compose(choice.seed, choice.grade), choice.start))
    :key(choice) => io.write_stdout(key.draw(chronicle.compose(choice.seed, choice.grade)).xml())
    :class(folder, list, choice) => save_class(folder.path(), list.path(), choice)
  }
}

fn print_help(lines: [LogLine]) { io.write_stdout(lines.map(line => "{line}\n").join("")) }

fn report_unwritten(e: io.Error) -> u8 { io.report(1, "historian: {e}") }

fn main() -> u8 {
  command = cli.read<Command>("historian", prints_help: false) catch stop {
    if stop.reason != :help { return cli.report(stop) }
    print_help(stop.help) catch e { return report_unwritten(e) }
    return 0
  }

  run(command) catch e {
    return match e {
      io.Error(unwritten) => report_unwritten(unwritten)
      Unreadable(list) => io.report(2, "historian: {list.cause}")
      roster.BadList(fault) => io.report(2, "historian: {fault}")
    }
  }

  0
}
