# Whose Iron Went Where

Printable logic puzzles in which a town melts its keepsakes into a cathedral bell, and you work out
the order of pouring. Each household's iron fills the lowest empty blocks of the mould, nearest its
own spout first, going left on a tie. A few blocks say whose iron settled there, and only one order
fits them. The answer sheet shades in the bell, says why each step is forced, and tells of two gifts
that ended up side by side.

    stet build -o tmp/whose-iron

    tmp/whose-iron --out tmp/sheets                       # saves a random puzzle and its answer
    tmp/whose-iron --seed 7 --grade hard > tmp/puzzle.svg
    tmp/whose-iron --seed 7 --grade hard --answer > tmp/answer.svg

The sheets are A4 pages in SVG. Open one in a browser and print it, on Letter paper if you like.
Each shows its number and grade, and you need both to get the same puzzle or its answer later.

| Grade | Households | Marks, at most | How far ahead you must think |
|-|-|-|-|
| easy | 6 | 4 | One pour: only one gift fits the marks at each turn. |
| medium (the default) | 8 | 5 | Two pours: a wrong gift may fit, but then nobody can follow it. |
| hard | 10 | 6 | Three pours: a wrong gift may fit, and so may one more after it. |

A hard puzzle typically takes a third of a second to set, and now and then a few seconds.

## What's proved
- A pour fills as many blocks as the gift is worth, fills none twice, and never passes over one
  that's lower, or as low and nearer the spout, or as near and further left.
- When the solver finds an order, that order fits the marks and no other does. Every puzzle has been
  through the solver, and a draft that it can't solve is thrown away.
- The two gifts that are chosen for the answer's line are different, and their shaded blocks meet in
  a row.

## What's checked on every puzzle
- The gifts fill the mould exactly.
- It's solved by elimination within its grade's foresight, and at least two steps need all of it.

## What's only tested
- That the solver measures foresight rightly. It's compared with a plain model that tries every order.
- That the sheets show the puzzle that was set, with the right shading, reasons and names. A script
  solves sheets from their pictures alone, and compares the answer sheets with what it finds.
- That the search for a puzzle ends, and that a seed always gives the same one.
