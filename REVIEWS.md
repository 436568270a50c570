# Reviews

## 2027-01-09, of e1950e8

### Bug: with `--start`, which blank is filled in can give the answer away
Rule 6 says that the sheet doesn't give the answer away. NOTES.md allows a start that has moved from
the first blank as a slight hint, because "it doesn't say which" scrap is false. But on the sheets
below it does, and a pupil who has noticed needs no sums. Counts are from seeds 0 to 19,999.

1. **Easy, two years for a ship, a building or an event.** `sheet --seed 117 --grade easy --start`
   fills in the whale's 873, and not the first blank. A says that Marford Library was begun in 869,
   and I says 860. The mistake is I. With a moved start and such a pair, **the earlier year was the
   mistake on 295 of 305 sheets**, and on all 143 where the pair is about setting sail or beginning
   to build. Without `--start` it's a coin toss (1,575 of 3,167). Nos. 149 (B) and 393 (I) are others.
2. **Easy, two years for the first crowning.** `sheet --seed 219 --grade easy --start` fills in the
   Grey Goose's 456, which is neither the first blank nor the last. A has Queen Ysolde crowned in 431,
   and E in 439. The mistake is E. With such a start and such a pair, **the later year was the mistake
   on 95 of 96 sheets**. No. 693 (I) is another.
3. **Medium, one or two calendar years.** `sheet --seed 347 --start` fills in the plague's 763. Only B
   gives a calendar year, for the finishing of Tarnford Minster. Only I compares that with the first
   crowning, and it's the mistake. With a moved start, at most two scraps that give a calendar year,
   and just one that compares the first crowning with a date of theirs, **that one was the mistake on
   145 of 148 sheets**. With the start in the first blank, it was on 110 of 3,149. No. 348 (N) is
   another. On hard sheets it was 73 of 141.

What's right: the place of the start doesn't tell which scrap is false. The first two patterns cover
about 1 easy sheet in 50, so nearly every other class of thirty has one. The owner has called patterns
like these faults before, such as "in the same year", which was on 57 easy sheets of 6,000.

### For the owner to decide
- Mending that bug would change some starts, which rule 18 says are always the same. May it?
- NOTES.md's second question calls a moved start a slight hint. Please read the bug before answering.
- Some pupils get no start, as NOTES.md's first question says, though the ticket has it apply to every
  pupil. The exit code is 0, and only standard error tells. Among 300,000 pupils of each grade, that
  was 134 easy, 24 medium and 275 hard.
- Running `class` again resets the permissions of the sheets file, which has the pupils' names (600
  became 644). The answers and the keys keep theirs.

### What else was tried, with no bug found
- A separate solver read the English of 20,001 sheets and keys of each grade, with the highest seed
  among them. Each had just one removable scrap, the key's. The years, the correction and both chains'
  scraps were right, and no clash was too short for its grade, even with the start. Each start had the
  key's year for its blank, and changed nothing else.
- 4,500 classes of 200 with `--start`: no panic or failure. One hard class takes a quarter of a second.
- Lists with a byte order mark, Windows and old Mac line ends, UTF-16, a letter cut short, stray tabs,
  five million lines, a pipe, and the program's own output. Numbers that pass the highest seed.
- Saving through a linked folder, over linked files (refused, with nothing left mismatched), into a
  file, and two classes into one folder at once.
- A sheet, a key and a class's answers in Chromium, and the page counts of the class's three files in
  print, with long, right-to-left and markup-like names. There was no font for Chinese or Tamil.
