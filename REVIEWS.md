# Reviews

## 2027-01-06, at 96b1fe4
No bug found.

### What I tried
- I solved 4,025 puzzles from their SVG alone, with a new solver that tries every order. They came from
  120 booklets of 1 to 60 puzzles, with all 24 `--without` names, and seeds up to 2^64 - 1. Each had one
  order, and the right grade, shading, reasons, neighbors, hints and page references. The keepsake that
  was left out was named only in the cover's options.
- 13,500 more puzzles were all set without a panic. The slowest, hard 1447, took 4.2 s.
- Without the option, 186 sheets and two 60-puzzle booklets were byte for byte those of the build
  before `--without`. A booklet is the same on one core as on four.
- About 55 unusual command lines, such as repeated, joined, empty and misspelled options, and the edges of
  the seed and the counts. Each was taken or refused as NOTES.md says.
- `--out` with odd names, linked folders, a link or a folder in a file's place, eight runs at once and
  a write cut short. No file was left half written, and every failed save was reported.
- In Chromium, I looked at a cover, the worked example, two puzzles, a page of hints and an answer,
  and printed the largest booklet, which took its 131 sides.

### For the owner to decide
None of these breaks a rule.
1. **An answer that's printed later brings the keepsake back, with no warning.** The sheet from
   `--seed 2 --grade easy --without anvil` shows only its number and grade. With just those, `--answer`
   lists "a late husband's anvil". README.md says to give the option again, but whoever holds the sheet
   can't tell that it was used. Should a sheet with a spare carry some sign of it?
2. **A saved file doesn't show whether a keepsake was left out.** Its name is the same, as the ticket
   asks, so a later `--out` without the option puts the anvil back over it. And if a run with
   `--without anvil` stops between its two saves, as on a closed pipe, an older answer with the anvil
   stays beside the new puzzle.
3. **The largest booklet is slow to print.** For `--booklet 0,0,60 --seed 1 --without weathercock`,
   Chromium took 105 s, twice, and made a PDF of 45 MB. README.md says about a minute. With the
   shadows' filters taken out by hand, it took 9 s and 7 MB. Are soft shadows worth that in a booklet?
4. **Two likenesses stay.** With `--without wheel`, the cathedral still has its round window, whose hub
   and eight spokes look much like the wheel's picture. With `--without gate`, a household can still be
   called Applegate, as in easy 5. Neither is the keepsake.

I didn't reopen two gaps that the owner has settled: shortcuts from the top of the bell, and the
default grade of `--answer`.
