// How iron settles in the mould, one gift at a time.

// Rows count up from the mouth of the bell, and columns from the left.
pub data Block { row: Size, column: Size }

// A household's iron: the column that its spout is over, and how many blocks it fills.
pub data Gift { household: Size, spout: Size, size: Size }

// A casting that's under way.
pub type Casting { pub readonly empty: List<Block>, pub readonly waiting: List<Gift> }
  // The gifts that are still to be poured fill the rest of the mould exactly.
  claim @empty.size == @waiting.sum(gift => gift.size)

// The blocks that one gift filled, and the casting after that.
pub data Pour { filled: List<Block>, after: Casting }

// Returns none unless the gifts fill these blocks exactly.
pub fn Casting.start(blocks: [Block], gifts: [Gift]) -> Casting? {
  claim (result is not none) == (blocks.size == gifts.sum(gift => gift.size))
  claim if result is some(casting) { casting.empty == blocks and casting.waiting == gifts }

  if blocks.size != gifts.sum(gift => gift.size) { return none }
  Casting { empty: blocks, waiting: gifts }
}

// The rule of the sheet: lowest first, then nearest the spout, then left.
pub spec fn fills_before(a: Block, b: Block, spout: Int) -> Bool {
  if a.row != b.row { return a.row < b.row }
  (from_a, from_b) = ((a.column - spout).abs(), (b.column - spout).abs())
  if from_a != from_b { from_a < from_b } else { a.column < b.column }
}

// Pours one of the waiting gifts.
pub fn Casting.pour(self, gift: Gift) -> Pour {
  require @waiting.has(gift)
  claim never panics
  claim result.filled.size == gift.size

  // No block is lost or filled twice.
  claim is_permutation(result.filled + result.after.empty, @empty)

  // Iron never passes over a block that it should have filled first.
  claim every full in result.filled {
    every left in result.after.empty { not fills_before(left, full, gift.spout) }
  }

  // That gift is used up, and the others go on waiting.
  claim is_permutation(result.after.waiting + [gift], @waiting)

  var filled =
    @empty.sorted_by(block => { (block.row, (block.column - gift.spout).abs(), block.column) })

  var waiting = @waiting
  waiting.remove(waiting.find(gift) else panic("the gift is waiting"))
  empty = filled.split_off(gift.size)
  Pour { filled, after: Casting { empty, waiting } }
}
