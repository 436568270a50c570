# Notes

## Rules that must always hold

### A puzzle
1. The scraps on a sheet can't all be true.
2. Take away the scrap that the key blames, and the rest agree. Take away any other, and they don't.
3. There are three grades. Above the easiest, no two scraps alone contradict each other. At the
   hardest, no three do.
4. The key is right: its timeline fits every scrap but the false one, and its two chains really
   clash and share only that scrap. Its pictures show the same years as its words.
5. A scrap's words mean, in whole years, just what the program reasoned with.
6. The sheet doesn't give the answer away, except as rule 12 allows, and everything on it can be
   read. Read by itself, with the order of the rulers, the false scrap is one that could have been
   true on another sheet. How early or late a calendar year is doesn't count.
7. The same seed and grade give the same puzzle in every later version, without exception, so a key
   always matches a sheet that was printed earlier. That covers the kingdom, the scraps' letters and
   sentences, the answer and the years. Sources, remarks, layout and the key's choice of chains may
   change.
8. A pupil may trust the order of the rulers and the sheet's rules for counting, which are never the
   mistake. The answer is the same with or without assuming that things end after they begin.
9. The true scraps give every year that the sheet has a blank for.
10. Two scraps are **rivals** if they compare the same two dates. "During" compares its date with
    both ends of the span, and a ruler's death and the next crowning are one date. Only an easy sheet
    has rivals, and their wording doesn't tell which is false, so neither says "in the same year". It
    doesn't count that the longer of two lengths is the mistake slightly more often.

### Starts and weak numbers
11. A **start** is the year that `--start` fills in. It's in the first blank, it's the year that the
    key gives there, and a pupil may trust it. The same seed and grade always get the same start.
    - Rules 3 and 6 hold even with its help, and how far a calendar year is from the start does count.
      A sheet has no start if it would break either rule.
    - Nor has an easy sheet on which any scrap gives a ship, a building or an event a calendar year 49
      or more years after the true first crowning.
    - It isn't a scrap, so it has no rivals, and a true scrap may give the same year.
    - That year and the words about it are all that it adds to a sheet.
12. The program never picks or deals a **weak** number, and only a weak number's sheet may hint at its
    answer. A number is weak at a grade if its sheet can have no start, or has a **ruler hint**. Only a
    sheet above easy can have one. It's a "during the reign of" scrap and one of these, whichever
    scrap is false:
    - a plain "before" or "after" that puts the same thing before a later ruler's death, or after an
      earlier ruler's crowning. A death and the next crowning are one date.
    - a scrap with which it can't fit the limits on a kingdom, below.

### A class
13. No two pupils in a class get the same puzzle, and no two within two places of each other have
    the same letter as their answer.
14. A pupil's sheet, key and answers all belong to the puzzle of their grade and number. Apart from
    the name, the sheet and the key are just what `sheet` and `key` give, with `--start` if the class
    had it.
15. The same list, seed and grade deal the same puzzles in every later version. The first pupil's
    number is the seed, and each later one's is 1000 more than the last. It goes up by 1000 more for
    as long as it's weak at the pupil's grade, or has a letter that rule 13 forbids. After the highest
    number comes 0.
16. A class's sheets file gives no answer away, even in its source, and every page of its three files
    can be read, whatever the names.
17. A failure never leaves a class's sheets, even an earlier run's, beside answers or keys of the
    same seed that don't match them.

## Other rules that a user would notice

### Scraps and pages
- "During" includes the first year and the last. "Before" and "after" never mean in the same year.
  Something that runs from 400 to 410 lasts ten years. The sheet says all of this.
- Every sheet has a scrap that places something during a reign.
- An easy puzzle has a voyage or a building. The others have both.
- The mistake is a wrong number, the wrong ruler, or two things in the wrong order. In an easy
  puzzle, it's always a wrong number.
- Each form of scrap is true at least as often as it's false, over many sheets. "In the same year"
  can appear at every grade, and is never false.
- Every scrap, true or false, fits the limits on a kingdom: a reign lasts 12 to 27 years, a voyage 2
  to 9 and a building 6 to 20, and nothing happens outside the rulers' time.
- "At least" and "at most" give a multiple of five years, and "at most" never less than ten.
- A scrap's source and its remark in italics are only for color, and are no clue.
- On the screen a page is the size of A4, whatever the window's.
- A long name is set smaller, and a very long one narrower too. One in unusually wide letters may run
  past the end of the Name line. Accents that are piled so high as to reach other words are cut off.

### Seeds
- A seed is a whole number from 0 to 2^63 - 1. A random one is below a million. For a class, it
  isn't weak at the first pupil's grade, so it's that pupil's number.
- The same seed gives unrelated puzzles at different grades.

### Saving
- `save` and `class` make their folder if it's missing, and replace files of the same name, but refuse
  a symbolic link in a file's place. They print once every file is saved, and keep the files even if
  they can't print.
- `save` saves the key first, so a failure leaves no new sheet without one.
- `class` removes the earlier sheets of its seed, and then saves the answers, the keys and the sheets.
  Two runs that save in one folder take turns.
- A `class` that fails may leave a hidden file, such as .class-7-sheets.draft, which keeps the sheets'
  permissions for the next run.

### Class lists
- Wherever a list ignores spaces, it also ignores every Unicode space separator (Zs), U+200B and
  U+FEFF. Inside a name they stay.
- A tab at the start of a line is an indent, unless just a grade follows. That's how a spreadsheet
  writes a row whose name is missing, so it's a bad line.
- A line that isn't UTF-8 is bad, and so is a name with a control character, which is U+0000 to U+001F
  or U+007F to U+009F. A bad line is named even if there are also too many pupils.
