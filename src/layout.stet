// Where the mould and its blocks go on the page.
import ./casting { Block }
import ./mould { Mould }
import ./page { center }

// The bell's mouth is at the same height on every sheet, and so is the foot of the mould.
pub const mouth = 636
pub const foot = mouth + 40

const max_bell_width = 480
const max_bell_height = 374
const max_block_size = 52
const crown_height = 96

// `cell` is a block's size. The other three are edges of the mould's cut face.
pub data Layout { mould: Mould, cell: Int, left: Int, right: Int, top: Int }

pub fn Layout.new(mould: Mould) -> Layout {
  room = min(max_bell_width / mould.columns(), max_bell_height / mould.rows())

  // An even size keeps the middle of a block on a whole unit.
  cell = min(room, max_block_size) / 2 * 2
  half_width = mould.columns() * cell / 2 + cell / 2 + 30
  top = mouth - mould.rows() * cell - crown_height
  Layout { mould, cell, left: center - half_width, right: center + half_width, top }
}

pub fn Layout.column_left(self, column: Int) -> Int {
  center - @mould.columns() * @cell / 2 + column * @cell
}

pub fn Layout.column_middle(self, column: Int) -> Int { @column_left(column) + @cell / 2 }

pub fn Layout.row_top(self, row: Int) -> Int { mouth - (row + 1) * @cell }

// The top left corner of a block.
pub fn Layout.corner(self, block: Block) -> (Int, Int) {
  (@column_left(block.column), @row_top(block.row))
}

pub fn Layout.middle(self, block: Block) -> (Int, Int) {
  (@column_middle(block.column), @row_top(block.row) + @cell / 2)
}

// Where a channel that comes down this column meets the blocks.
pub fn Layout.column_top(self, column: Int) -> Int {
  mouth - @mould.blocks().count(block => block.column == column) * @cell
}
