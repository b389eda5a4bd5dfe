// A slow, plain model of the puzzle, written from the spec's words. It calls none of the program's
// code, so that the two can't share a mistake.
import ./casting { Block, Gift }
import ./deduction { Mark }

// Pours these gifts a block at a time, and returns whose iron is in each block that they fill.
pub fn cast(blocks: [Block], order: [Gift]) -> Map<Block, Size> {
  var owners = Map<Block, Size>()
  for gift in order {
    for _ in 0..gift.size {
      empty = blocks.filter(block => not owners.has(block))
      lowest = empty.map(block => block.row).min() else panic("the mould overflowed")
      level = empty.filter(block => block.row == lowest).map(block => Int(block.column))
      var reach = 0
      while not level.has(gift.spout - reach) and not level.has(gift.spout + reach) { reach += 1 }
      column = if level.has(gift.spout - reach) { gift.spout - reach } else { gift.spout + reach }
      owners[Block { row: lowest, column }] = gift.household
    }
  }

  owners
}

fn is_contradicted(mark: Mark, owners: Map<Block, Size>, poured: [Gift]) -> Bool {
  owner = owners.get(mark.block) else return poured.any(gift => gift.household == mark.household)
  owner != mark.household
}

// Every order, finished or not, that contradicts no mark.
fn beginnings(blocks: [Block], gifts: [Gift], marks: [Mark]) -> List<List<Gift>> {
  var found: List<List<Gift>> = [[]], at = 0
  while at < found.size {
    for gift in gifts {
      if found[at].has(gift) { continue }
      order = found[at] + [gift]
      owners = cast(blocks, order)
      if not marks.any(mark => is_contradicted(mark, owners, order)) { found.push(order) }
    }

    at += 1
  }

  found
}

pub data Solution { order: List<Gift>, foresight: Int }

// Returns none unless just one order fits. To see that a wrong turn is wrong, you have to try one
// pour more than it can last, and the foresight is the most that any wrong turn takes.
pub fn only_solution(blocks: [Block], gifts: [Gift], marks: [Mark]) -> Solution? {
  tried = beginnings(blocks, gifts, marks)
  [order] = tried.filter(beginning => beginning.size == gifts.size) else return none
  var foresight = 1
  for beginning in tried {
    var right = 0
    while right < beginning.size and beginning[right] == order[right] { right += 1 }
    foresight = max(foresight, beginning.size - right + 1)
  }

  Solution { order, foresight }
}
