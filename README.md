# The Historian's One Mistake

Makes chronology puzzles for pupils who are learning to check sources against each other. Each
invents a kingdom, and tells of its reigns, voyages and buildings in scraps from a chronicle. The
scraps can't all be true, and only one of them can be the mistake.

The **sheet** has the scraps, and blanks for the answer and the years. The **key** names the
mistake, draws the corrected timeline, and follows two chains of dates that clash and have only the
false scrap in common. Each is an A4 page in SVG, which a browser can open and print.

## Running it

    stet build -o historian

    ./historian save puzzles                        # a random medium puzzle: its sheet and its key
    ./historian save puzzles --seed 7 --grade hard  # hard-7-sheet.svg and hard-7-key.svg
    ./historian sheet --seed 7 --grade easy > puzzles/sheet.svg
    ./historian key --seed 7 --grade easy > puzzles/key.svg

The grade and the seed are printed at the foot of both pages, and make the same puzzle again.

| Grade | Scraps | Years to work out | Scraps that it takes to show a contradiction |
|-|-|-|-|
| easy | 9 | 6 | two, and the others decide between them |
| medium (the default) | 14 | 9 | at least three |
| hard | 18 | 12 | at least four |

It exits with 2 for a wrong command line, and with 1 if it can't write.

## What's proved, and what's tested

Every puzzle is checked as it's made, and the program would stop rather than print one that failed.
The check is **proved** to pass only a puzzle in which, in whole years:

- No timeline at all makes every statement true.
- The key's timeline makes all but the blamed statement true, and its correction too.
- The false statement, by itself, fits some timeline that keeps the puzzle's norms, which are the
  limits that every kingdom keeps.
- If any other statement is removed instead, there's still no timeline that fits.
- No timeline fits all the statements of a chain in the key.
- Above the easy grade, any two statements can be true together, even with the puzzle's ground
  rules.

The proofs are about the statements before they're put into English (src/puzzle.stet). These are
**only tested**:

- That the search always ends with a puzzle that passes the check.
- That the printed pages say the same as what was checked. A simulated pupil (src/pupil.tests)
  reads their English, solves the puzzle another way, and checks each line of the key's chains.
- That the ground rules say that the rulers come in order, and that everything ends after it begins.
- That the norms say how long a reign, a voyage and a building can last, and that everything happens
  in the rulers' time.
- That a false scrap is worded as true ones are, and that no form of scrap is false more often than
  it's true. The tests count them over thousands of sheets and kingdoms.
- That a hard puzzle takes four scraps to show a contradiction, and that the true scraps fix every
  year on the key's timeline.
- That the false scrap can be anywhere on the sheet, and that a seed repeats its puzzle.
- That the words fit their places, in Times New Roman or a font of the same widths.
