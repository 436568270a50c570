# Reviews

## 2027-01-09, of e1950e8

### Bug: with `--start`, which blank is filled in can give the answer away
Rule 6 says that the sheet doesn't give the answer away. NOTES.md allows a start that has moved from
the first blank as a slight hint, because "it doesn't say which" scrap is false. But on the sheets
below it does, and a pupil who has noticed needs no sums. Counts are from seeds 0 to 19,999.

1. **Easy, two years for a ship, a building or an event.** `sheet --seed 117 --grade easy --start`
   fills in the whale's 873, and not the first blank. A says that Marford Library was begun in 869,
   and I says 860. The mistake is I. With a moved start and such a pair, **the earlier year was the
   mistake on 295 of 305 sheets**, and on all 143 where the pair is about setting sail or beginning
   to build. Without `--start` it's a coin toss (1,575 of 3,167). Nos. 149 (B) and 393 (I) are others.
2. **Easy, two years for the first crowning.** `sheet --seed 219 --grade easy --start` fills in the
   Grey Goose's 456, which is neither the first blank nor the last. A has Queen Ysolde crowned in 431,
   and E in 439. The mistake is E. With such a start and such a pair, **the later year was the mistake
   on 95 of 96 sheets**. No. 693 (I) is another.
3. **Medium, one or two calendar years.** `sheet --seed 347 --start` fills in the plague's 763. Only B
   gives a calendar year, for the finishing of Tarnford Minster. Only I compares that with the first
   crowning, and it's the mistake. With a moved start, at most two scraps that give a calendar year,
   and just one that compares the first crowning with a date of theirs, **that one was the mistake on
   145 of 148 sheets**. With the start in the first blank, it was on 110 of 3,149. No. 348 (N) is
   another. On hard sheets it was 73 of 141.

What's right: the place of the start doesn't tell which scrap is false. The first two patterns cover
about 1 easy sheet in 50, so nearly every other class of thirty has one. The owner has called patterns
like these faults before, such as "in the same year", which was on 57 easy sheets of 6,000.

### For the owner to decide
- Mending that bug would change some starts, which rule 18 says are always the same. May it?
- NOTES.md's second question calls a moved start a slight hint. Please read the bug before answering.
- Some pupils get no start, as NOTES.md's first question says, though the ticket has it apply to every
  pupil. The exit code is 0, and only standard error tells. Among 300,000 pupils of each grade, that
  was 134 easy, 24 medium and 275 hard.
- Running `class` again resets the permissions of the sheets file, which has the pupils' names (600
  became 644). The answers and the keys keep theirs.

### What else was tried, with no bug found
- A separate solver read the English of 20,001 sheets and keys of each grade, with the highest seed
  among them. Each had just one removable scrap, the key's. The years, the correction and both chains'
  scraps were right, and no clash was too short for its grade, even with the start. Each start had the
  key's year for its blank, and changed nothing else.
- 4,500 classes of 200 with `--start`: no panic or failure. One hard class takes a quarter of a second.
- Lists with a byte order mark, Windows and old Mac line ends, UTF-16, a letter cut short, stray tabs,
  five million lines, a pipe, and the program's own output. Numbers that pass the highest seed.
- Saving through a linked folder, over linked files (refused, with nothing left mismatched), into a
  file, and two classes into one folder at once.
- A sheet, a key and a class's answers in Chromium, and the page counts of the class's three files in
  print, with long, right-to-left and markup-like names. There was no font for Chinese or Tamil.

## 2027-01-09, of 0eb2d75
This one looked where the last didn't, above all at sheets without `--start`. Counts are from 200,000
puzzles of each grade: those dealt to classes of 200 with seeds 0 to 999.

### Bug 1: above easy, a second scrap can still give a wrong ruler away
Rule 6 says that the sheet doesn't give the answer away. A scrap that says "during the reign of" is
the mistake 16 times in 100 on medium sheets, and 12 on hard ones. But beside certain other scraps,
which don't contradict it, it's the mistake always or nearly so. Neither case needs `--start`.

1. **A plain "before" or "after" that adds nothing.** `sheet --seed 371` has the rulers Una, Kenric and
   Fenna. L says "The granaries burned during the reign of Queen Una", and A says "The granaries
   burned before Queen Fenna was crowned". The two agree, and the mistake is L. Where one scrap puts
   something in a reign, and another says only that it came before a later ruler's death or after an
   earlier ruler's crowning, **the first was the mistake on all 647 medium and all 463 hard sheets**.
   A pupil who has noticed needs no numbers at all. A death and the next crowning are one date.
   Medium no. 766 (H) and hard no. 157 (F, with C) are others.
2. **A pair that needs too short a reign, too long a voyage, or the like.** `sheet --seed 14` has I,
   "During the reign of Queen Berrin, the whale was stranded", and F, by which the next ruler died at
   most ten years after the whale. No reign is under twelve years, and the mistake is I. In medium
   no. 26, K and J make a voyage of fourteen years or more, and the mistake is K. Where a "during the
   reign" scrap and one other can't both fit the limits in NOTES.md, **it was the mistake on 11,160 of
   12,178 medium sheets, and 3,706 of 4,054 hard ones**. Hard no. 174 (G, with B) is another. That's
   1 medium sheet in 16, or about two in a class of thirty, where two scraps do the work of two chains.

What's right: no two scraps tell which is false. These pairs keep rules 3 and 11, but the owner called
the same thing a fault in "A reign and a distance", and took it that a class learns how long a reign
can be in "Reigns that are too short".

### Bug 2, a small one: a year that's far from the usual start is mostly false
`sheet --seed 562 --grade easy --start` fills in the first blank, with 758. D dates the plague to 803,
and F to 812, which is 54 years on. The mistake is F. With the start in the first blank of an easy
sheet, a scrap that dates a ship, a building or an event 52 to 54 years later **was false 167 times in
201**, and at 54 years, 44 times in 46. No. 4335 (G) is another. It's about 1 easy sheet in 1,000.

What's right: it's true at least as often as it's false, as NOTES.md says of each form of scrap. Such
a year can be true, but rule 6 counts how far a year is from the start.

### For the owner to decide
- Mending bug 1 would change some puzzles, and rule 7 says that you'll make no more exceptions. Will
  you make one, or should rule 6 name these pairs as known? Mending bug 2 would change some starts, as
  the last review's bug would.
- In a class list, a line that only looks blank becomes a pupil with an invisible name, who gets a
  sheet and changes the later pupils' numbers. That was so for a no-break space, an ideographic space,
  a zero-width space, and the byte order mark of a second list joined to the first. The ticket ignores
  only spaces and tabs, so this may be as you want it.

### What else was tried, with no bug found
- All 600,000 puzzles were different, and each letter was the answer about equally often. The years
  in the class's answers fitted the correction and every scrap but the blamed one. No panic, and no
  class of 200 took a second.
- Without `--start`, no scrap by itself was false more often than true, by its form, its dates and its
  number, or by how many of its kind the sheet has. Nor did the numbers in two rival easy scraps
  settle which is false: the strongest lean, for any two dates, was 2 to 1.
- The words on 4,320 pages of sheets, keys and answers were measured in Chromium, with the longest
  sentences, the longest chains and the latest years among them. None ran into another, or off its
  scrap or page.
- Killing `class` at 60 random moments, while it replaced another grade's files, never left sheets
  that didn't match. Nor did a folder in the keys' place. A hard-linked copy was left as it was.
- Odd seeds and repeated options. Folders such as `.`, `..`, an empty name, and one that isn't UTF-8.
