# Reviews

## 2027-01-06, at 96b1fe4
No bug found.

### What I tried
- I solved 4,025 puzzles from their SVG alone, with a new solver that tries every order. They came from
  120 booklets of 1 to 60 puzzles, with all 24 `--without` names, and seeds up to 2^64 - 1. Each had one
  order, and the right grade, shading, reasons, neighbors, hints and page references. The keepsake that
  was left out was named only in the cover's options.
- 13,500 more puzzles were all set without a panic. The slowest, hard 1447, took 4.2 s.
- Without the option, 186 sheets and two 60-puzzle booklets were byte for byte those of the build
  before `--without`. A booklet is the same on one core as on four.
- About 55 unusual command lines, such as repeated, joined, empty and misspelled options, and the edges of
  the seed and the counts. Each was taken or refused as NOTES.md says.
- `--out` with odd names, linked folders, a link or a folder in a file's place, eight runs at once and
  a write cut short. No file was left half written, and every failed save was reported.
- In Chromium, I looked at a cover, the worked example, two puzzles, a page of hints and an answer,
  and printed the largest booklet, which took its 131 sides.

### For the owner to decide
None of these breaks a rule.
1. **An answer that's printed later brings the keepsake back, with no warning.** The sheet from
   `--seed 2 --grade easy --without anvil` shows only its number and grade. With just those, `--answer`
   lists "a late husband's anvil". README.md says to give the option again, but whoever holds the sheet
   can't tell that it was used. Should a sheet with a spare carry some sign of it?
2. **A saved file doesn't show whether a keepsake was left out.** Its name is the same, as the ticket
   asks, so a later `--out` without the option puts the anvil back over it. And if a run with
   `--without anvil` stops between its two saves, as on a closed pipe, an older answer with the anvil
   stays beside the new puzzle.
3. **The largest booklet is slow to print.** For `--booklet 0,0,60 --seed 1 --without weathercock`,
   Chromium took 105 s, twice, and made a PDF of 45 MB. README.md says about a minute. With the
   shadows' filters taken out by hand, it took 9 s and 7 MB. Are soft shadows worth that in a booklet?
4. **Two likenesses stay.** With `--without wheel`, the cathedral still has its round window, whose hub
   and eight spokes look much like the wheel's picture. With `--without gate`, a household can still be
   called Applegate, as in easy 5. Neither is the keepsake.

I didn't reopen two gaps that the owner has settled: shortcuts from the top of the bell, and the
default grade of `--answer`.

## 2027-01-06, a second review, at eb09c70
No bug found. I looked where the review above didn't.

### What I tried
- I solved 15,540 more puzzles from their SVG, numbered on from 500,000. Each had one order, the right
  grade, and a story about two gifts that meet in a row. No puzzle came up twice.
- Those had 67 shapes of bell, and in each the smooth outline holds every block. I looked at six sheets
  with short, wide and tall bells, and at all 34 keepsakes' pictures beside their names.
- I printed a puzzle, an answer and an 11-page booklet to PDF in Chromium, on A3, A4, A5 and Letter:
  upright, sideways, at 150%, and with headers and backgrounds on. Each took the right number of sides.
  Puzzle pages that are printed without the cover keep their shadows.
- I checked the worked example's captions by hand, and viewed its page with a large minimum font size.
- 300 booklet runs were sent a kill at about the time of their save. The file was always whole, and no
  temporary file outlasted the next full run. An interrupt while puzzles are being set saves nothing.
- A reader that waits 35 s gets the whole booklet, on a blocking or a non-blocking pipe. A private file
  stays private when it's saved again, and a named pipe in a file's place is refused without hanging.
- About 40 more command lines, such as shortened options, a pasted long dash, `--out` with its folder
  forgotten, and a folder whose name isn't UTF-8. None dropped `--without` silently.

### For the owner to decide
None of these breaks a rule. The four points above are still open.
1. **A hint may not reach the step where someone is stuck.** Only one gift fitted the first pour anyway
   in 36% of 4,440 medium puzzles and 19% of 2,220 hard ones, as in medium 1, so the first hint tells
   little. In 29 of the medium ones, neither hint covers any step that needs thinking ahead. In medium
   500350 those steps are the fifth and sixth, and the hints stop at the fourth.
2. **Leaving out any other keepsake keeps the anvil in every booklet.** The worked example has both the
   late husband's anvil and the outgrown cot, and `--without` takes one name. So no seed gives a booklet
   that's free of both. Should the example use gentler keepsakes?
3. **A booklet can hardly be read on a screen where the browser forces dark colors.** With Chromium's
   `--blink-settings=forceDarkModeEnabled=true`, the page turns black, but the title, rules and
   households stay dark gray. I didn't try printing it that way.
4. **`--out` can exit with 101, which NOTES.md doesn't list.** With standard output closed or on a full
   disk, as in `--seed 2 --grade easy --out a > /dev/full`, it saves both sheets, says that it couldn't
   write its output, and exits with 101. On a full disk, a booklet exits with 1.

There's no other browser here, and no printer, so both remain untried.
