// The bell's profile, as a stack of centered rows of blocks.
import random
import ./casting { Block }

pub type Mould {
  pub readonly widths: List<Size>,  // from the mouth up
  pub readonly waist_start: Size,   // the first row of the straight part
  pub readonly waist_end: Size,     // the first row above it
}

// A bell flares at the lip, rises through a long waist and rounds off at the shoulder.
pub fn Mould.choose(edit rng: random.Rng) -> Mould {
  waist = rng.between(5, 8)
  var widths = List<Size>()
  if rng.chance(0.7) { widths.push(waist + 6) }
  widths.push(waist + 4)
  widths.grow_by(rng.between(1, 2), waist + 2)
  waist_start = widths.size
  widths.grow_by(rng.between(3, 5), waist)
  waist_end = widths.size
  widths.push(waist - 2)
  if waist >= 7 and rng.chance(0.5) { widths.push(waist - 4) }
  Mould { widths, waist_start, waist_end }
}

// This is smaller than any that's chosen.
pub fn Mould.miniature() -> Mould { Mould { widths: [7, 5, 5, 3], waist_start: 1, waist_end: 3 } }

pub fn Mould.rows(self) -> Size { @widths.size }

pub fn Mould.columns(self) -> Size { @widths[0] }

pub fn Mould.first_column(self, row: Size) -> Size { (@columns() - @widths[row]) / 2 }

pub fn Mould.blocks(self) -> List<Block> {
  // No block is listed twice, so no two gifts can be given the same one.
  claim result.all_distinct(block => block)
  claim result.size == @widths.sum()

  var blocks = List<Block>()
  for row, width in @widths {
    invariant every block in blocks { block.row < row }

    for offset in 0..width {
      blocks.push(Block { row, column: @first_column(row) + offset })
    }
  }

  blocks
}

test "a mould is symmetrical, and each block rests on another" (seed: u64) {
  var rng = random.new(seed)
  mould = Mould.choose(edit rng)
  blocks = mould.blocks()
  expect Set.of(blocks).size == mould.widths.sum()
  for block in blocks {
    expect blocks.has(Block { ..block, column: mould.columns() - 1 - block.column })
    expect block.row == 0 or blocks.has(Block { ..block, row: block.row - 1 })
  }
}
