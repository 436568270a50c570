import cli
import io
import ./chronicle { Chronicle, Seed }
import ./key
import ./puzzle { Grade }
import ./sheet

// Makes chronology puzzles in which just one scrap of a chronicle can be the mistake.
type Command =
  | sheet(Choice)  // print the pupil's sheet, as SVG
  | key(Choice)    // print the teacher's key, as SVG

data Choice {
  seed: Seed,              // the puzzle's number
  grade: Grade = :medium,  // how hard it is
}

Command is cli.Cli
Choice is cli.Cli { seed as "-s --seed N", grade as "-g --grade" }

fn sheet_of(made: Chronicle) -> Text { sheet.draw(made.realm, made.scraps, made.reference()) }

fn run(command: Command) {
  match command {
    :sheet(choice) => io.write_stdout(sheet_of(chronicle.compose(choice.seed, choice.grade)))
    :key(choice) => io.write_stdout(key.draw(chronicle.compose(choice.seed, choice.grade)))
  }
}

fn main() -> u8 {
  command = cli.read<Command>("historian") catch e { return cli.report(e) }
  run(command) catch e { return io.report(1, "historian: {e}") }
  0
}
