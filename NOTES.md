# Notes

## Open questions about the spec
- **Does a slight lean count under rule 12?** Where two easy scraps give different lengths for one
  reign, voyage or building, the longer is the mistake 55 times in 100. That settles no sheet, so
  it's taken not to count. Evening it out would change seeds, which rule 7 forbids.

## Rules that must always hold
1. The scraps on a sheet can't all be true.
2. Take away the scrap that the key blames, and the rest agree. Take away any other, and they don't.
3. Above the easiest grade, no two scraps alone contradict each other. At the hardest, no three do.
4. The key is right: its timeline fits every scrap but the false one, and its two chains really
   clash and share only that scrap. Its pictures show the same years as its words.
5. A scrap's words mean, in whole years, just what the program reasoned with.
6. The sheet doesn't give the answer away, and everything on it can be read. Read by itself, with
   the order of the rulers, the false scrap is one that could have been true on another sheet. How
   early or late a calendar year is doesn't count.
7. The same seed and grade give the same puzzle in every later version, so a key always matches a
   sheet that was printed earlier. That covers the kingdom, the scraps' letters and sentences, the
   answer and the years. Sources, remarks, layout and the key's choice of chains may change. The
   owner will make no more exceptions.
8. A pupil may trust the order of the rulers and the sheet's rules for counting, which are never the
   mistake. The answer is the same with or without assuming that things end after they begin.
9. There are three grades.
10. The true scraps give every year that the sheet has a blank for.
11. Above the easiest grade, no two scraps compare the same two dates. "During" compares its date
    with both ends of the span, and a ruler's death and the next crowning are one date.
12. Where two scraps on an easy sheet compare the same two dates, their wording doesn't tell which
    is false. So neither says "in the same year".

## Other rules that a user would notice
- "During" includes the first year and the last. "Before" and "after" never mean in the same year.
  Something that runs from 400 to 410 lasts ten years. The sheet says all of this.
- Every sheet has a scrap that places something during a reign.
- An easy puzzle has a voyage or a building. The others have both.
- The mistake is a wrong number, the wrong ruler, or two things in the wrong order. In an easy
  puzzle, it's always a wrong number.
- Each form of scrap is true at least as often as it's false, over many sheets. "In the same year"
  can appear at every grade, and is never false.
- Every scrap, true or false, fits a kingdom where a reign lasts 12 to 27 years, a voyage 2 to 9 and
  a building 6 to 20, and where nothing happens outside the rulers' time.
- "At least" and "at most" give a multiple of five years, and "at most" never less than ten.
- A page shrinks evenly to fit US Letter. On the screen it's the size of A4, whatever the window's.
- A scrap's source and its remark in italics are only for color, and are no clue.
- The same seed gives unrelated puzzles at different grades.
- A seed is a whole number from 0 to 2^63 - 1. A random one is below a million.
- `save` makes its folder if it's missing, and replaces files of the same name. It saves the key
  first, so a failure leaves no new sheet without one. It names the files once both are saved, and
  keeps them even if it can't print that.
