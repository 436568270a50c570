# Notes

## Open questions about the spec
None.

## Rules that must always hold
1. The scraps on a sheet can't all be true.
2. Take away the scrap that the key blames, and the rest agree. Take away any other, and they don't.
3. Above the easiest grade, no two scraps alone contradict each other.
4. The key is right: its timeline fits every scrap but the false one, and its chains really clash.
5. A scrap's words mean, in whole years, just what the program reasoned with.
6. The sheet doesn't give the answer away, and everything on it can be read.
7. The same seed and grade give the same puzzle, so a key always matches its sheet.
8. A pupil may trust the order of the rulers and the sheet's rules for counting, which are never the
   mistake. The answer is the same with or without assuming that things end after they begin.
9. There are three grades.

## Other rules that a user would notice
- "During" includes the first year and the last. "Before" and "after" never mean in the same year.
  Something that runs from 400 to 410 lasts ten years. The sheet says all of this.
- Every sheet has a scrap that places something during a reign.
- An easy puzzle has a voyage or a building. The others have both.
- The mistake is a wrong number, the wrong ruler, or two things in the wrong order. Its number is
  one that a true scrap could have had. In an easy puzzle, it's always a wrong number.
- A scrap's source and its remark in italics are only for color, and are no clue.
- The same seed gives unrelated puzzles at different grades.
- A seed is a whole number from 0 to 2^63 - 1. A random one is below a million.
- `save` makes its folder if it's missing, and replaces files of the same name.
