import ./booklet { Counts }
import ./icons
import ./keepsakes { Keepsake, Unwanted }

// How many times a keepsake is drawn.
fn pictures(html: Str, keepsake: Keepsake) -> Size {
  icon = icons.icon(keepsake, 0, 0, 1.0).into_text()
  html.count(icon.cut_text(" d=").1 else panic("the icon has no outline"))
}

fn shows(html: Str, keepsake: Keepsake) -> Bool {
  pictures(html, keepsake) > 0
    or html.contains(keepsake.description)
    or html.contains(keepsake.memory)
}

test "a booklet's puzzle and answer both have the spare in a keepsake's place" {
  set_time_limit(120s)
  (seed, unwanted) = each(
    (2, Unwanted.anvil),
    (1, Unwanted.key),
    (1, Unwanted.cot),
    (1, Unwanted.sled),
    (1, Unwanted.plow),
  )
  (keepsake, spare) = (unwanted.keepsake(), unwanted.keepsake().spare())
  counts = Counts { easy: 1, medium: 0, hard: 0 }
  usual = document(Booklet.generate(counts, u64(seed)))
  spared = document(Booklet.generate(counts, u64(seed), unwanted))

  expect pictures(usual, keepsake) > 0 and usual.contains(keepsake.description)
  expect not shows(spared, keepsake)

  // The worked example may have the spare already.
  expect pictures(spared, spare) == pictures(usual, spare) + pictures(usual, keepsake)
  expect spared.count(spare.description)
    == usual.count(spare.description) + usual.count(keepsake.description)
  expect spared.count(spare.memory) == usual.count(keepsake.memory)
}

test "a booklet that never had the keepsake only gains the option on its cover" {
  counts = Counts { easy: 1, medium: 0, hard: 0 }
  expect document(Booklet.generate(counts, 1, Unwanted.bathtub))
    == document(Booklet.generate(counts, 1)).replace("--seed 1<", "--seed 1 --without bathtub<")
}

test "a booklet of easy 7 is free of both the anvil and the cot" {
  counts = Counts { easy: 1, medium: 0, hard: 0 }
  html = document(Booklet.generate(counts, 7, each(Unwanted.cot, Unwanted.anvil)))
  expect not shows(html, :anvil) and not shows(html, :cot)
}

test "only a puzzle or an answer shows any of the 24 keepsakes" (seed: u32, left_out: Unwanted?) {
  set_time_limit(120s)
  book = Booklet.generate(Counts { easy: 1, medium: 0, hard: 0 }, seed, left_out)
  for number in 1..=book.pagination().last_page() {
    content = book.pagination().page(number)
    if content is :puzzle(_) | :answer(_) { continue }
    svg = drawing(book, content).into_text()
    expect keepsakes.originals.filter(keepsake => shows(svg, keepsake)) == []
  }
}

test "just the sheets that lost a keepsake bear the sign, which is always the same" (
  seed: u32,
  unwanted: Unwanted,
) {
  set_time_limit(120s)
  counts = Counts { easy: 2, medium: 0, hard: 0 }
  (usual, spared) = (Booklet.generate(counts, seed), Booklet.generate(counts, seed, unwanted))
  for number in 1..=usual.pagination().last_page() {
    content = usual.pagination().page(number)
    (before, after) = (drawing(usual, content).into_text(), drawing(spared, content).into_text())
    signs = if shows(before, unwanted.keepsake()) { 1 } else { 0 }
    expect before.count("changed") == 0 and after.count("changed") == signs
    expect after.count(" · easy · one keepsake changed</text>") == signs
  }
}
