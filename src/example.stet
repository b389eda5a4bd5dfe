// The small puzzle that every booklet works through. The real rules pour it and solve it.
import ./casting { Block, Casting, Gift }
import ./deduction { Mark, Step, fits, solve }
import ./keepsakes { Unwanted }
import ./mould { Mould }
import ./town { Household, Town }

pub const village = Town {
  name: "Littleby",
  mould: Mould.miniature(),
  households: [
    Household { surname: "Abbot", keepsake: :birdcage, spout: 0 },
    Household { surname: "Birch", keepsake: :trowel, spout: 2 },
    Household { surname: "Crane", keepsake: :flatiron, spout: 4 },
    Household { surname: "Dove", keepsake: :scales, spout: 6 },
  ],
}

// Every booklet has this town, so nobody in it brings a keepsake that might have to be left out.
claim every unwanted: Unwanted { not village.has(unwanted.keepsake()) }

pub const marks: List<Mark> = [
  Mark { block: Block { row: 1, column: 3 }, household: 0 },
  Mark { block: Block { row: 1, column: 5 }, household: 1 },
]

fn start() -> Casting {
  Casting.start(village.mould.blocks(), village.gifts()) else panic("the gifts fill the mould")
}

pub fn solution() -> List<Step> {
  // Its order fits the marks, and no other does.
  claim fits(start(), marks, result.map(step => step.gift))
  claim every order: List<Gift> {
    if fits(start(), marks, order) { order == result.map(step => step.gift) }
  }

  solve(start(), marks, 2) else panic("the example takes two pours of foresight")
}

// A pour that's tried after some right ones. Its blocks are in the order that they fill.
pub data Trial { earlier: List<Step>, gift: Gift, filled: List<Block> }

// Pours this household's gift, rightly or not, after so many turns of the solution.
pub fn trial(turns: Size, household: Size) -> Trial {
  steps = solution()
  later = steps[turns..]
  casting = Casting.start(later.flat_map(step => step.filled), later.map(step => step.gift))
    else panic("the later gifts fill what's left")
  gift = village.gifts()[household]
  Trial { earlier: steps[..turns], gift, filled: casting.pour(gift).filled }
}
