# Notes

## Open questions
- The spec doesn't say which way a solver reasons. Grades assume from the first pour onwards. Someone who
  also reasons down from the top of the bell may find a shorter way.
- A real bell is hollow, and the spec mentions no core. The blocks here fill the bell's whole outline.

## Rules that must always hold
1. Iron goes where the sheet says: lowest empty blocks first, then nearest the spout, then left.
2. The gifts fill the mould exactly, with no block left empty and no iron left over.
3. The order on the answer sheet fits the marks, and no other order does.
4. I never have to guess, and the grade tells me how far ahead I must think: no further, and no less.
5. The puzzle sheet shows all that I need, and gives away nothing but the marks.
6. The two gifts that the answer sheet says lie side by side really do.
7. The same seed and grade give the same puzzle, so I can print its answer later.
