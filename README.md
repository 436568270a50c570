# The Historian's One Mistake

Makes chronology puzzles for pupils who are learning to check sources against each other. Each
invents a kingdom, and tells of its reigns, voyages and buildings in scraps from a chronicle. The
scraps can't all be true, and only one of them can be the mistake.

The **sheet** has the scraps, and blanks for the answer and the years. The **key** names the
mistake, draws the corrected timeline, and follows two chains of dates that clash and have only the
false scrap in common. Each is a page in SVG, which a browser can open. With the browser's default
margins and scale, it prints on one piece of A4 or US Letter, a little smaller on Letter. It needs
Times New Roman, Times or Liberation Serif, since words may not fit in another font.

## Running it

    stet build -o historian

    ./historian save puzzles                        # a random medium puzzle: its sheet and its key
    ./historian save puzzles --seed 7 --grade hard  # hard-7-sheet.svg and hard-7-key.svg
    ./historian sheet --seed 7 --grade easy > puzzles/sheet.svg
    ./historian key --seed 7 --grade easy > puzzles/key.svg

The grade and the seed are printed at the foot of both pages, and make the same puzzle again.

| Grade | Scraps | Years to work out | Scraps that it takes to show a contradiction |
|-|-|-|-|
| easy | 9 | 6 | two, and the others decide between them |
| medium (the default) | 14 | 9 | at least three |
| hard | 18 | 12 | at least four |

It exits with 2 for a wrong command line, and with 1 if it can't write.

## A puzzle for each pupil
List 1 to 200 pupils in a UTF-8 text file, one to a line, in seating order. A name has up to 40
characters. After a colon or a tab, a pupil may have a grade of their own, and the rest get `--grade`.

    Okafor, Ada: Hard
    Zoë O'Neill
    Sam

Then run this, or leave out `--seed` for a random class:

    ./historian class puzzles pupils.txt --seed 7 --grade easy

It saves three files, and prints each pupil's grade and number, which `sheet` and `key` also take.

| File | What it has, in the list's order |
|-|-|
| class-7-answers.html | each pupil's mistake, correction, chains and years, to mark from, ten pupils to a page |
| class-7-keys.html | each pupil's key, with their name at the foot |
| class-7-sheets.html | each pupil's sheet, with their name on its Name line |

Open a file in a browser and print it once, with the default margins and scale, on A4 or Letter.

No two pupils get the same puzzle, and no two within two places of each other have the same letter
as their answer. The same list, seed and grade deal the same puzzles again, and adding a pupil at the
end changes nobody else's.

If the list is wrong or can't be read, it exits with 2, names the first bad line if there is one,
and saves nothing. If it can't write, it may leave no sheets for that seed, but never ones that
don't match the answers and the keys. Files that are replaced keep their permissions.

## A year to start them off
Add `--start` to `sheet`, `save` or `class`, and each sheet has its first blank filled in with the
year in which the first ruler was crowned, and says that it may be trusted:

    ./historian save puzzles --seed 7 --start       # King Aldric's first blank has 613
    ./historian class puzzles pupils.txt --start

Nothing else changes, and the same seed and grade always get the same start. `key` accepts `--start`
and ignores it.

Every pupil in a class gets a start. But a weak number that you ask for may have none, as below.

## Weak numbers
Some sheets would hint at their answer to a pupil who has seen many. Such a number is **weak** at that
grade. About 1 easy number in 10 is, 1 medium in 7 and 1 hard in 5. NOTES.md has the exact rules.

| A number is weak if | Such as | If you ask for it with `--seed` |
|-|-|-|
| above easy, a second scrap suggests that a "during the reign of" scrap names the wrong ruler | medium no. 14 | `sheet` and `save` work as usual, but warn you |
| the first blank's year would give the false scrap away, or show a contradiction with fewer scraps than the grade promises | easy no. 117 | with `--start`, they fill in no year, and tell you |
| it's easy, and a scrap dates a ship, a building or an event 49 or more years after the first crowning | easy no. 562 | the same |

Those messages go to standard error, and the exit code is still 0. `key` never warns.

The program never chooses a weak number. Without `--seed`, `save` picks one that isn't weak. `class`
passes over them silently, with or without `--start`. It does so even for the seed, which still names
the files, so mark a sheet by the number at its foot.

There are two limits. A weak number keeps its puzzle, so it can still be asked for. And subtler hints,
such as those that take three scraps, aren't looked for.

## What's proved, and what's tested

### Checked on every run, by checks that are proved
Every puzzle is checked as it's made, and one that fails is never printed. If the fault is a pair of
scraps that gives the answer away, the program makes another, and for any other it would stop.
The check (src/puzzle.stet) is **proved** to pass only a puzzle in which, in whole years:

- No timeline at all makes every statement true.
- The key's timeline makes all but the blamed statement true, and its correction too.
- Those true statements give every year on the key's timeline. No other years fit them.
- If any other statement is removed instead, there's still no timeline that fits.
- The key has two chains. No timeline fits all the statements of either, and the false statement is
  the only one that's in both.
- Above the easy grade, any two statements can be true together, and at the hard grade any three.
- Above the easy grade, no two statements compare the same two dates. "During" compares its date
  with both ends of the span. Where two easy statements do, neither puts them in the same year.
- Read by itself, the false statement could be true within the norms. Those are the limits that every
  kingdom keeps, such as how long a reign can last.

The answer and the years are the same whether or not a pupil assumes that things end after they begin.

With `--start`, the puzzle is checked again with the filled-in year taken on trust (src/start.stet).
It's **proved** that:

- The year is the first crowning's on the key's timeline.
- Even with that year, the false statement by itself could be true within the norms.
- Even with that year, any two statements can be true together above the easy grade, and any three at
  the hard grade.
- On an easy sheet, no ship, building or event is given a calendar year 49 or more years after it.

Whenever a key is drawn, the reasoning of each chain is checked too, and the program would stop if it
failed (src/reckoning.stet). That check is **proved** to pass only if:

- Each line follows from the scrap that it quotes and the line above.
- The first line may suppose a year instead, but then any other year would lead to the clash too.
- The conclusion names two of the lines, which can't both be right about one date.

### Proved of every puzzle
- A chain's lines quote only that chain's statements.
- A puzzle is checked against its own kingdom's years and rules.
- There's one scrap for each checked statement, worded from it.
- Making a puzzle never calls the random library's `between`, `chance` or `choice`, whose results may
  change with a release of Stet. That a seed keeps its puzzle is only tested.

### Proved of a class
- Each pupil is dealt the puzzle of their grade and number, in the list's order, and the first number
  is the seed, unless that's weak (src/dealer.stet).
- No two pupils have the same number, and no two within two places have the same letter as their
  answer.
- A list is accepted only if it gives 1 to 200 pupils, and no folder is made for a list that's refused.

### Proved of weak numbers
- A number that's dealt or picked at random has passed the program's test for weakness at its grade
  (src/weakness.stet), and every pupil who's dealt one can have a start.
- Above easy, where that test finds no hinting pair, each "during the reign of" statement can be true
  together with any one other, within the norms. Finding the pairs with a plain "before" or "after" is
  only tested.

### Only tested
The proofs stop at statements and years. They don't cover the English or the drawing, and they take
`holds` and `compares` in src/facts.stet as the meaning of a statement.

- That the search always ends, with a puzzle and reasoning that pass their checks.
- That a sentence means what its statement does. A simulated pupil (src/pupil.tests) reads every
  form of sentence, and solves the printed sheets another way.
- That the sheet has the right rules for counting and order of rulers, a blank for each year, and no
  other words that could hint at the answer (src/sheet.tests).
- That the key prints what was checked. A simulated teacher (src/teacher.tests) reads its verdict,
  its years in red and each chain's conclusion, and measures its bars, dots and arrows against their
  years.
- That a seed keeps its puzzle. The scraps, their letters, the answer and the years are pinned for
  2,600 seeds of each grade (src/pinned.tests).
- That an easy puzzle has two scraps that clash outright, and that each grade has the numbers of
  scraps and years in the table above.
- That each ruler is crowned in the year that the last one died, and that the two count as one date.
- That the norms say how long a reign, a voyage and a building can last, and that everything happens
  in the rulers' time.
- That a false scrap is worded as true ones are, that no form of scrap is false more often than it's
  true, and that a scrap's letter and source are no clue. The tests count them over thousands of
  sheets and kingdoms.
- That where two easy scraps compare the same two dates, no word is much more often in the true one
  or in the false one. Calendar years aren't counted.
- That no words are painted over, or run into each other or off their scrap, box or page, in Times
  New Roman or a font of the same widths (src/legibility.tests).
- That a page prints whole on one piece of A4 or Letter. Only Chromium is tried (test/print.py, which
  needs Python, and is skipped if there's no Chromium).
- That a start is written on the first blank and changes nothing else, and that it's left out only
  when it must be. The simulated pupil works that out for itself. Starts are pinned for 2,000 seeds of
  each grade.
- That the weak numbers are just those that NOTES.md says, and that `sheet` and `save` warn when they
  should. The simulated pupil looks for the same hints in the sheets' English.
- That a class's list is read as it should be, that its numbers are the ones that NOTES.md's
  rule 15 gives, and that different numbers make different puzzles. Three classes of 200 are pinned.
- That a class's sheets and keys are those of `sheet` and `key` with just a name added, and that its
  answers agree with its keys and follow its sheets' blanks.
- That a class's files print a page to a piece of paper, and that names fit and stay clear of other
  words. That's in Chromium too, with the fonts at hand. A name needs some font that has its letters.
- That a crash, a power cut, a failing disk or a second run leaves no sheets that don't match,
  and that replaced files keep their permissions.
- The command line, saving, and the exit code when output is lost.
