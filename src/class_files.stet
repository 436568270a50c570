// Saves a class's three files, safely replacing any that an earlier run left.
//
// The files are named only for the seed, so another list gives the same names to other puzzles.
// Sheets must never be left beside answers or keys that don't match them (rule 17 in NOTES.md).
// So the old sheets go first and the new ones come last, and a failure in between leaves none.
import io
import ./chronicle { Seed }

pub data ClassFiles { answers: Text, keys: Text, sheets: Text }

// `report` is given the files' names once all are saved, and before another run can replace them.
pub fn save(files: ClassFiles, folder: Path, seed: Seed, report: fn([Text]) fails io.Error) {
  claim before io.save(_, _, _) { io.lock returned _ }

  (answers, keys, sheets) = (name(seed, "answers"), name(seed, "keys"), name(seed, "sheets"))
  io.make_folders(folder)

  // Runs take turns, or one's sheets could end up beside another's keys.
  _lock = io.lock("{folder}/")
  replace_in_order(files, Paths {
    answers: "{folder}/{answers}",
    keys: "{folder}/{keys}",
    sheets: "{folder}/{sheets}",
    stand_in: "{folder}/.class-{seed}-sheets.draft",
  })

  report([answers, keys, sheets])
}

fn name(seed: Seed, part: Str) -> Text { "class-{seed}-{part}.html" }

// `stand_in` is a hidden file that holds the sheets' permissions while there are no sheets.
data Paths { answers: Path, keys: Path, sheets: Path, stand_in: Path }

fn replace_in_order(files: ClassFiles, paths: Paths) {
  // Nothing is saved until the old sheets are gone.
  claim before io.save(_, _, _) { io.remove(paths.sheets, _) returned _ }

  // The new sheets only get their name once the answers and the keys are saved.
  claim before io.rename(_, _, _) {
    io.save(paths.answers, _, _) returned _ and io.save(paths.keys, _, _) returned _
  }

  if io.exists(paths.sheets) {
    // Opening the old sheets refuses what saving over them would, such as a folder, a link or a
    // file that's only for reading. Nothing has changed yet.
    _ = io.open_to_write(paths.sheets, create: false)

    // Their permissions would be lost with them, so a new, empty stand-in takes those over. It's
    // on the disk so that the next run will find them, if this one fails.
    io.remove(paths.stand_in)
    io.stage(paths.sheets, "", at: paths.stand_in)
  }

  io.remove(paths.sheets)

  // A run that failed may have left its sheets in the stand-in, and they won't match the new keys.
  if io.exists(paths.stand_in) { io.save(paths.stand_in, "") }

  // These two keep their own permissions, as any file that's saved over does.
  io.save(paths.answers, files.answers)
  io.save(paths.keys, files.keys)

  // The new sheets get the stand-in's permissions, and then appear all at once.
  io.save(paths.stand_in, files.sheets)
  io.rename(paths.stand_in, paths.sheets)
}
