# Notes

## Open questions about the spec
- **What may a pupil assume besides the statements?** The spec doesn't say. The sheet gives the
  order of the rulers, and says that each was crowned in the year that the one before died. It
  isn't a statement, and can't be the mistake. Common sense adds that a reign, a voyage or a
  building ends after it begins. No clash in the key depends on that, and the rules below hold
  whether or not a pupil uses it.
- **How many grades are there?** The spec only speaks of the easiest and those above it. There are
  three.

## Rules that must always hold
1. The scraps on a sheet can't all be true.
2. Take away the scrap that the key blames, and the rest agree. Take away any other, and they don't.
3. Above the easiest grade, no two scraps alone contradict each other.
4. The key is right: its timeline fits every scrap but the false one, and its chains really clash.
5. A scrap's words mean, in whole years, just what the program reasoned with.
6. The sheet doesn't give the answer away, and everything on it can be read.
7. The same seed and grade give the same puzzle, so a key always matches its sheet.
