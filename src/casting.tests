// Pours gifts, given as (spout, size), into a mould of five columns and three rows. The picture has
// the top row first, and a letter for each gift.
fn picture(pours: [(Size, Size)]) -> Text {
  var blocks = List<Block>(), gifts = List<Gift>()
  for row in 0..3 {
    for column in 0..5 { blocks.push(Block { row, column }) }
  }

  for household, (spout, size) in pours { gifts.push(Gift { household, spout, size }) }
  rest = Gift { household: pours.size, spout: 0, size: 15 - gifts.sum(gift => gift.size) }
  var casting = Casting.start(blocks, gifts + [rest]) else panic("the gifts fill the mould")
  var letters = copy ".....\n.....\n.....".bytes
  for gift in gifts {
    pour = casting.pour(gift)
    for block in pour.filled {
      letters[(2 - block.row) * 6 + block.column] = "ABC"[gift.household]
    }

    casting = pour.after
  }

  letters.utf8_lossy()
}

test "iron settles under its spout" { expect picture([(2, 3)]) == ".....\n.....\n.AAA." }

test "a tie goes left" {
  expect picture([(2, 2)]) == ".....\n.....\n.AA.."
  expect picture([(2, 1), (2, 1)]) == ".....\n.....\n.BA.."
}

test "a low block far away fills before a higher one under the spout" {
  expect picture([(1, 4), (0, 3)]) == ".....\nBB...\nAAAAB"
}

test "iron runs past other iron, and on through several rows" {
  expect picture([(2, 1), (4, 11), (0, 3)]) == "CCCBB\nBBBBB\nBBABB"
}

test "a casting can't start with too much iron or too little" {
  blocks = [Block { row: 0, column: 0 }, Block { row: 0, column: 1 }]
  size = each(1, 2, 3)
  casting = Casting.start(blocks, [Gift { household: 0, spout: 0, size }])
  expect (casting is not none) == (size == 2)
}
