# The Historian's One Mistake

This program makes puzzles for a history teacher whose pupils are learning to check sources against
each other. It invents a kingdom, and tells of its reigns, voyages and buildings in scraps from a
chronicle. The scraps can't all be true, and only one of them can be the mistake.

The pupil's **sheet** has the scraps, and blanks for the answer and the years. The teacher's **key**
names the mistake, draws the corrected timeline, and follows two chains of dates that clash and have
only the false scrap in common.

## Making a puzzle

Build the program once, and then save a sheet and its key in a folder:

    stet build -o historian
    ./historian save puzzles --seed 7

The second command prints:

    saved medium-7-key.svg
    saved medium-7-sheet.svg

That sheet has fourteen scraps. These three clash, and the others show that C is the mistake:

> **B** The masons worked on Galwick Castle for six years.
>
> **C** Fourteen years after the earth shook, Galwick Castle was finished.
>
> **F** One year after Galwick Castle was begun, the earth shook.

Open each file in a browser to print it. With the default margins and scale, a page takes one piece
of A4 or US Letter, and is a little smaller on Letter. It needs Times New Roman, Times or Liberation
Serif, since words may not fit in another font.

The seed is the puzzle's number. Leave it out for a random puzzle, and add `--grade` to choose how
hard it is.

| Grade | Scraps | Years to work out | Scraps that it takes to show a contradiction |
|-|-|-|-|
| easy | 9 | 6 | two, and the others decide between them |
| medium (the default) | 14 | 9 | at least three |
| hard | 18 | 12 | at least four |

The grade and the number are at the foot of both pages, and make the same puzzle again. The commands
`sheet` and `key` each write one page to standard output:

    ./historian sheet --seed 7 --grade easy > puzzles/sheet.svg
    ./historian key --seed 7 --grade easy > puzzles/key.svg

The program exits with 2 for a wrong command line, and with 1 if it can't write. Files that it
replaces keep their permissions.

## A puzzle for each pupil

List 1 to 200 pupils in a UTF-8 text file, one to a line, in seating order. A name has up to 40
characters. After a colon or a tab, a pupil may have a grade of their own, and the rest get
`--grade`. Save this list as pupils.txt:

    Okafor, Ada: Hard
    Zoë O'Neill
    Sam

Then run this, or leave out `--seed` for a random class:

    ./historian class puzzles pupils.txt --seed 1 --grade easy

It prints each pupil's grade and number, and the three files that it saved:

    Okafor, Ada: hard no. 1
    Zoë O'Neill: easy no. 1001
    Sam: easy no. 3001
    saved class-1-answers.html
    saved class-1-keys.html
    saved class-1-sheets.html

| File | What it has, in the list's order |
|-|-|
| class-1-answers.html | each pupil's mistake, correction, chains and years, to mark from, ten pupils to a page |
| class-1-keys.html | each pupil's key, with their name at the foot |
| class-1-sheets.html | each pupil's sheet, with their name on its Name line |

Open a file in a browser, and print all of its pages at once. A name needs some font that has its
letters.

No two pupils get the same puzzle, and no two within two places of each other have the same letter
as their answer. The same list, seed and grade deal the same puzzles again, and adding a pupil at
the end changes nobody else's.

If the list is wrong or can't be read, the program exits with 2, names the first bad line if there
is one, and saves nothing. If it can't write, it may leave no sheets for that seed, but never ones
that don't match the answers and the keys.

## A year to start them off

Add `--start` to `sheet`, `save` or `class`, and each sheet has its first blank filled in with the
year in which the first ruler was crowned, and says that it may be trusted. Here, King Aldric's
first blank gets 613:

    ./historian save puzzles --seed 7 --start

Nothing else changes, and the same seed and grade always get the same start. `key` accepts `--start`
and ignores it. Every pupil in a class gets a start, but a weak number that you ask for may have
none.

## Weak numbers

Some sheets would hint at their answer to a pupil who has seen many. Such a number is **weak** at
that grade. About 1 easy number in 10 is, 1 medium in 7 and 1 hard in 5. NOTES.md has the exact
rules.

| A number is weak if | Such as | If you ask for it with `--seed` |
|-|-|-|
| above easy, a second scrap suggests that a "during the reign of" scrap names the wrong ruler | medium no. 14 | `sheet` and `save` work as usual, but warn you |
| the first blank's year would give the false scrap away, or show a contradiction with fewer scraps than the grade promises | easy no. 117 | with `--start`, they fill in no year, and tell you |
| it's easy, and a scrap dates a ship, a building or an event 49 or more years after the first crowning | easy no. 562 | the same |

Those messages go to standard error, and the exit code is still 0. `key` never warns.

The program never chooses a weak number. Without `--seed`, `save` picks one that isn't weak. `class`
passes over them silently, with or without `--start`. It does so even for the seed, which still
names the files, so mark a sheet by the number at its foot.

There are two limits. A weak number keeps its puzzle, so it can still be asked for. And subtler
hints, such as those that take three scraps, aren't looked for.

## What's proved, and what's only tested

The proofs are about what the scraps mean, in whole years, as src/facts.stet defines it. They show
that a puzzle has one scrap for each thing that was checked, but don't cover its English or its
drawing. `stet prove` runs them, and `stet test --scripts` runs the tests.

**Every puzzle is checked as it's made,** and one that fails is never printed. The program makes
another if two scraps about the same two dates would give the answer away, and would stop for any
other fault. The check is proved to pass a puzzle only if all of this holds:

- The scraps can't all be true. Without the false one the rest agree, and without any other they
  don't.
- The true scraps give just the years on the key's timeline, and the correction fits those years.
- Each of the key's two chains clashes, and only the false scrap is in both.
- Above easy, no two scraps clash or compare the same two dates. At hard, no three clash.
- By itself, the false scrap fits the limits on a kingdom, such as how long a reign can last.

A sheet gets a start only if it passes that check again with the year taken on trust. It's proved
that the year is the key's for the first crowning, and that an easy sheet with a start dates no
ship, building or event 49 or more years after it.

**Every key's reasoning is checked as it's drawn,** and the program would stop if it failed. That
check is proved to pass a chain only if each line follows from its scrap and the line above, and two
of the lines can't both be right. If the first line supposes a year, any other year would clash too.

**It's proved of a class** that a list is accepted only if it has 1 to 200 pupils, and that no
folder is made for one that's refused. Each pupil, in order, is dealt the puzzle of their grade and
number, and can have a start. No two have the same number, and no two within two places have the
same letter as their answer. It's also proved that a number that's dealt or picked at random has
passed the program's test for weakness.

**The rest of what this page promises is only tested.**

- A simulated pupil reads the sheets' English and solves them another way. That tests that the words
  mean what was checked, that the test for weakness finds the right numbers, and that a start is
  left out only when it must be. A simulated teacher reads the keys and measures their pictures.
- Tests count over thousands of sheets that a scrap's wording, letter and source are no clue,
  leaving calendar years aside. They also cover the limits on a kingdom, the counts in the table of
  grades, and that the search for a puzzle ends.
- That a number keeps its puzzle is tested for 2,600 numbers of each grade, and its start for 2,000.
  Classes of 200 are tested to keep their puzzles, and to have no two alike.
- Tests measure that words fit and stay clear of each other, in Times New Roman or a font of the
  same widths. Printing and pupils' names are tried only in Chromium, with the fonts at hand. That
  test needs Python, and is skipped if there's no Chromium.
- Tests cover the command line, reading a list, and that a class's pages are those of its puzzles.
  They simulate a crash, a power cut, a failing disk and a second run, to see that no sheets are
  left that don't match and that files keep their permissions.
