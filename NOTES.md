# Notes

## Open questions
None.

## Rules that must always hold
1. Iron goes where the sheet says: lowest empty blocks first, then nearest the spout, then left.
2. The gifts fill the mould exactly, with no block left empty and no iron left over.
3. The order on the answer sheet fits the marks, and no other order does.
4. I never have to guess, and the grade tells me how far ahead I must think, if I work from the first
   pour onwards: no further, and no less.
5. The puzzle sheet shows all that I need, and gives away nothing but the marks.
6. The two gifts that the answer sheet says lie side by side really do.
7. The same seed and grade always give the same puzzle, so I can print its answer later. In the same way,
   the same counts, seed and `--without` give the same booklet.
8. Each puzzle in a booklet is the one that its number and grade give alone. Its hints and answer are
   true of it, and are on the pages that it names.
9. Printed on both sides and bound, a booklet spoils nothing. Puzzles, first hints, second hints and
   answers never back onto or face a page of another of those four kinds. A first hint tells only who
   pours first, and a second only the first half of the order.
10. A keepsake that I've left out is never pictured or spoken of, except in the cover's line of options.
    A spare of the same worth stands in, so the puzzle doesn't change. A sheet bears the sign "one keepsake
    changed" exactly when a spare stands in on it, and the sign never tells what was left out.
11. What `--out` saves never depends on whether its names can be printed, and no failed write goes
    unreported.

## Other rules

### Puzzles and sheets
- The bell is solid, with no core.
- Iron runs freely past iron that's already there, so a gift may end up in separate pieces.
- No puzzle is thrown away for having a shortcut from the top of the bell.
- Each spout is over one column, and no two share one. Initials run A, B, C from the left.
- A spout's letter is repeated under the mouth, and each household has a pencil color of its own.
- The answer sheet rings the blocks that the puzzle marked, and no others, and says what the rings are.
  It also says how many blocks each gift is worth.
- A reason that names other gifts begins with "Gift" or "Gifts", so that I isn't read as the pronoun.
- Of two gifts that lie side by side, the answer's line names the left one first.

### Keepsakes
- A keepsake is worth the same number of blocks on every sheet, from 3 to 12.
- There's one spare for each worth, with its own picture, description and story. It appears only as a
  stand-in or in the worked example, and can't be left out itself.
- The cathedral's round window and the surname Applegate aren't keepsakes, so they're never left out.

### Booklets
- A booklet has no scripts.
- The hints of each kind, and the answers, begin with a divider that has only its title and page number.
- The cover is page 1. Every page counts, and all but the cover and blanks show their number.
- The cover has the contents, which give each divider's page.
- In the worked example, Abbot brings the birdcage, Birch the trowel, Crane the flatiron and Dove the
  scales. It obeys the real rules, and shows a tie going left, a gift in pieces, a gift ruled out by a
  mark, and one that fits but can't be followed.
- Hints are 20 puzzles to a page. Each has the puzzle's grade and number, and households by letter and
  surname.

### The command
- A seed is from 0 to 2^64 - 1, and a random one is from 1 to 999,999.
- A repeated option takes its last value, except for `--without`. A second use of that, even with the same
  name, is refused by an error that names it. So is any name but the 24, which are in lower case.
- `--answer` needs `--seed`, and can't be used with `--out`. Without `--grade` it's medium's answer.
- `--booklet` is refused, by an error that names it, with wrong counts, with `--answer` or any `--grade`,
  or if a puzzle's number would pass the largest seed.
- `--out` makes its folder, saves GRADE-SEED-puzzle.svg and GRADE-SEED-answer.svg over any files with
  those names, and then prints the names. It stops at a save that fails, and reports that after the name
  of any sheet that was saved.
- With `--booklet`, `--out` saves only the booklet. Once that's saved it prints the name, and then a line
  for each puzzle, such as `easy 7: page 3, hints 8 and 10, answer 12`. Neither a file's name nor these
  lines ever show `--without`.
- The exit code is 2 for a wrong option. Lost output gives 1 even for `--help`, or for a pipe whose reader
  has gone. If a save and the output both fail, each gets a line.
