# Whose Iron Went Where

This program makes logic puzzles to print and solve with colored pencils. In each one, a town melts its
keepsakes into a cathedral bell, and you work out the order of pouring.

Each household's iron fills the lowest empty blocks of the mould, nearest its own spout first, going left
on a tie. A few blocks are marked with whose iron settled there, and only one order fits those marks. The
answer sheet shades in the bell, says why each step is forced, and tells of two gifts that ended up side
by side.

## Making a puzzle and its answer
Build the program, and ask it for a puzzle. Run both commands at the top of this project.

    stet build -o tmp/whose-iron
    tmp/whose-iron --seed 7 --grade easy --out tmp/sheets

It saves two sheets in tmp/sheets, and prints their names:

    easy-7-puzzle.svg
    easy-7-answer.svg

Each sheet is an A4 page in SVG. Open it in a browser and print it, on Letter paper if you like.

The seed is the puzzle's number, and you get a random one if you leave it out. Each sheet shows its number
and grade, and you need both to get the same puzzle or its answer later. Without `--out`, the program
writes one sheet to standard output, so you can make the puzzle now and its answer when you need it:

    tmp/whose-iron --seed 7 --grade hard > tmp/puzzle.svg
    tmp/whose-iron --seed 7 --grade hard --answer > tmp/answer.svg

## Grades
| Grade | Households | Marks, at most | How far ahead you must think |
|-|-|-|-|
| easy | 6 | 4 | One pour: only one gift fits the marks at each turn. |
| medium (the default) | 8 | 5 | Two pours: a wrong gift may fit, but then nobody can follow it. |
| hard | 10 | 6 | Three pours: a wrong gift may fit, and so may one more after it. |

At most three wrong gifts fit the marks at any one step. A hard puzzle typically takes a third of a second
to set, and now and then a few seconds.

## Booklets
`--booklet E,M,H` makes one HTML document of that many easy, medium and hard puzzles, from 1 to 60 in
all. Their numbers run on from `--seed`, so this one has easy 7, easy 8, medium 9 and hard 10:

    tmp/whose-iron --booklet 2,1,1 --seed 7 --out tmp/books

With `--out`, the booklet is saved as booklet-E-M-H-SEED.html, and each puzzle's pages are listed. It has
a cover, a worked example of how to play, the puzzles, first hints (who pours first), second hints (the
first half of the order) and the answers. Each puzzle says where its hints and answer are, and the cover
has the options that make the booklet again.

Open it in a browser and print it on A4 or Letter, on both sides if you like. Each page takes one side.
Keep the blank pages, which make each divider fall on the front of a leaf. Sixty hard puzzles take four to
nine seconds to set on four cores. Allow about two minutes for Chromium to get their 131 pages ready to
print, because of the soft shadows. It has taken from 66 to 105 seconds, and makes a PDF of about 45 MB.

## Leaving out a keepsake
`--without KEEPSAKE` keeps one keepsake off a sheet, an answer or a whole booklet:

    tmp/whose-iron --seed 2 --grade easy --without anvil --out tmp/sheets

Give it once, with one of these names: anchor, anvil, bathtub, bedstead, bench, cot, gate, helmet, hoop,
horseshoe, kettle, key, knocker, lantern, pan, plow, pot, pump, shears, skates, sled, stove, weathercock,
wheel. The worked example has none of them, and is the same in every booklet.

The household that had the keepsake brings a spare of the same worth, such as a birdcage for the anvil, so
the puzzle and its order don't change. A booklet's cover names what was left out, at the end of its line
of options. Where a spare stands in, the puzzle and its answer both have a sign under the title:

    The bell of Larkbridge · No. 2 · easy · one keepsake changed

The sign means that the sheet was made with `--without`. **If you print its answer later, give the same
option again,** or the keepsake will be back. The sign doesn't say which one it was, so keep a note of it.
A sheet that never had the keepsake doesn't change and has no sign. Nor do the hints or the worked example
have one.

## Fonts, colors and failed writes
The text is in Times. Where that's missing, a recent browser scales another font to fit.

Sheets and booklets keep their usual colors when Chromium forces dark ones with
`--blink-settings=forceDarkModeEnabled=true,preferredColorScheme=0`.

`--out` saves both sheets before it prints their names, so they're saved whatever becomes of standard
output. A run that can't save a file or write its output says so on standard error, and exits with 1.

## What's proved
The proofs are about the puzzles and pages that the program works out, and about how it saves and prints
them. `stet prove` checks them.

These things hold for every puzzle, of any seed and grade:
- A pour fills as many blocks as the gift is worth. It takes the lowest empty blocks first, then those
  nearest its spout, and goes left on a tie.
- The answer's order pours each household's gift once and fits the marks, and no other order does.
- The answer gives each gift the blocks that it really fills in that order. They agree with the marks,
  and each block of the mould belongs to just one gift.
- The answer is right about how many pours ahead you must think at each step, if you work from the first
  pour onwards. Thinking that far leaves one gift, and thinking less far leaves more than one.
- The wrong gifts that the answer lists for a step are just those that also fit the marks there.
- The two gifts in the answer's story are from different households, and their iron meets in a row.
- Once a keepsake is left out, no household has it, and the mould, surnames, spouts, sizes, marks, order
  and other keepsakes stay the same. A town that never had it doesn't change.
- A household has a spare exactly when a keepsake was taken out of that puzzle.

These hold for every booklet:
- It has as many puzzles of each grade as were asked for, from easy to hard, with numbers that run on
  from its seed.
- Each puzzle is the one that its number and grade give alone, with the same keepsake left out, if any.
  No household in any of the puzzles has that keepsake.
- The page numbers for a puzzle lead to its own sheet, its two hints and its answer.
- No page of puzzles, first hints, second hints or answers is next to a page of another of those kinds.
- Each divider is an odd page, and a page is only blank if it's even and a divider follows.
- A first hint has just the household that pours first, and a second just the first half of the order.
- Just one order fits the worked example's marks.
- No household in the worked example has a keepsake that `--without` can name.

These hold for every run:
- Nothing is written to standard output until all the saving is over.
- Each save or write to standard output that fails is handed to the code that reports errors, and the exit
  code is then 1.

## What's checked on every puzzle
The program tries one puzzle after another, until it has one that passes these checks. It's proved that
the puzzle it keeps has passed them.
- The gifts fill the mould exactly.
- It has no more marks than its grade allows.
- It can be solved without a guess. No step makes you think further ahead than its grade says, and at
  least two make you think that far.

## What's only tested
Reading your options, and everything that's drawn or written on a page, are only tested.
`stet test --scripts` runs the tests, and skips the scripts that need Chromium where there is none.

- **Every seed gives a puzzle.** The tests see that the search ends for the seeds that they try. They
  compare the solver with a plain model that tries every order, to see that it finds one when it should.
- **A seed gives the puzzle that it always has.** Puzzle 1 of each grade is written out in
  src/puzzle.tests, test/same_puzzles.py has digests of 152 puzzles, and src/town.tests has one of
  200 towns that use every name and keepsake. If one fails, sheets that are already printed would get
  the wrong answers.
- **The sheets show the puzzle that was set.** test/solve_sheets.py solves 60 from their SVG alone.
  It checks every word on the puzzle sheet, with its spouts, marks and pencils, and the answer's order,
  sizes, shading, rings, borders and reasons. It also checks the numbers in the table of grades, and the
  limit of three wrong gifts.
- **The answer's line tells of the right two gifts.** Of the pairs that meet in a row, they have the
  longest border. test/solve_sheets.py checks that too.
- **The sheets can be read.** test/visible_sheets.py paints both sheets of nine puzzles in Chromium. No
  text may be hidden, faint, off the page or on top of other text, and each block has to show its
  color and its lines. test/fitting_text.py checks that the text of 45 puzzles fits in each of five
  fonts that's installed.
- **A booklet shows what was planned.** test/read_booklets.py follows each puzzle of four booklets to
  the pages that it names, compares them with the single sheets, and checks every word of the hints and
  dividers, and the cover's contents and options. A test makes a booklet again from its cover.
- **The worked example shows the order that fits.** That order and its captions are written by hand.
  test/worked_example.py solves its pictures and pours them again, and src/example.tests has the facts in
  its captions.
- **Each page of a booklet takes one side of A4 or Letter.** test/printed_booklets.py prints one to PDF
  in Chromium, and checks that the text of another fits in five fonts.
- **The name that you give `--without` removes the right keepsake,** from every picture and every line,
  and just the sheets that had it bear the sign. test/left_out.py tries all 24 names, and compares each
  page of a booklet with the usual one. It also checks that every household has a keepsake of its own,
  that the spares' words fit, and that the sign fits with the largest seed.
- **Forced dark colors change nothing.** test/forced_dark.py compares Chromium's screenshots of two
  booklets and six sheets, pixel for pixel.
- **The command refuses wrong options, saves its files, and prints their names and its errors.**
  src/command_line.tests and src/output.tests check those and the exit codes. test/lost_output.py runs
  each kind of command with its output unread, closed, read-only or on a full disk.

No test tries any browser but Chromium, or another way of forcing colors. None judges how the
scenery, figures, keepsakes and cover look, or how a sheet comes out on paper.
