# Notes

## Open questions
- The spec doesn't say which way a solver reasons. Grades assume from the first pour onwards. Someone who
  also reasons down from the top of the bell may find a shorter way. That way, about 1 medium puzzle in
  80 and 1 hard one in 750 need no thinking ahead at all, such as medium 21 and hard 343. Should those be
  thrown away? It would change what their seeds give, against rule 7.
- `--answer --seed 7` without `--grade` prints the answer to medium 7, even if the sheet in hand is
  hard 7. Only the heading says so. Should `--answer` need the grade too?
- A real bell is hollow, and the spec mentions no core. The blocks here fill the bell's whole outline.

## Rules that must always hold
1. Iron goes where the sheet says: lowest empty blocks first, then nearest the spout, then left.
2. The gifts fill the mould exactly, with no block left empty and no iron left over.
3. The order on the answer sheet fits the marks, and no other order does.
4. I never have to guess, and the grade tells me how far ahead I must think, if I work from the first
   pour onwards: no further, and no less.
5. The puzzle sheet shows all that I need, and gives away nothing but the marks.
6. The two gifts that the answer sheet says lie side by side really do.
7. The same seed and grade give the same puzzle, so I can print its answer later.

## Other rules
- Iron runs freely past iron that's already there, so a gift may end up in separate pieces.
- Each spout is over one column, and no two share one. Initials run A, B, C from the left.
- A spout's letter is repeated under the mouth, and each household has a pencil color of its own.
- The answer sheet rings the blocks that the puzzle marked, and no others.
- A keepsake is worth the same number of blocks on every sheet, from 3 to 12.
- At most three wrong gifts fit the marks at any one step.
- "Side by side" means next to each other in a row. Of those pairs, the line tells of the one with the
  longest border, and names the left one first.
- A seed is from 0 to 2^64 - 1, and a random one is from 1 to 999,999.
- `--answer` needs `--seed`, and can't be used with `--out`.
- `--out` makes its folder, saves GRADE-SEED-puzzle.svg and GRADE-SEED-answer.svg over any files with
  those names, and prints each name once it's saved. If it's stopped in between, as by a closed pipe,
  only the puzzle is saved.
- The exit code is 2 for a wrong option, and 1 if a sheet can't be written.
