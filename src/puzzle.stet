// Sets a puzzle: chooses a town and an order, and then rubs out every mark that isn't needed.
import random
import ./casting { Casting, Gift }
import ./deduction {
  Mark, Step, fits, is_cast_by_the_rule, is_well_reasoned, keeps_to_the_marks, solve,
}
import ./keepsakes { Unwanted }
import ./neighbors { Neighbors, lie_side_by_side }
import ./town { HouseholdCount, Town }

// `foresight` is how many pours the hardest step makes you try, counting that step's own.
pub table Grade | foresight: Size | households: HouseholdCount | max_marks: Size {
  easy          | 1               | 6                          | 4
  medium        | 2               | 8                          | 5
  hard          | 3               | 10                         | 6
}

// With more false starts than this at one step, thinking ahead feels like trial and error.
const max_false_starts = 3

// A puzzle has to earn its grade more than once.
const min_hardest_steps = 2

pub type Puzzle {
  pub readonly town: Town,
  pub readonly grade: Grade,
  pub readonly marks: List<Mark>,
  pub readonly steps: List<Step>,
  pub readonly pair: Neighbors,
  start: Casting,
}
  claim @start.empty == @town.mould.blocks() and @start.waiting == @town.gifts()

  // The gifts fill the mould exactly.
  claim @town.gifts().sum(gift => gift.size) == @town.mould.blocks().size

  // The answer fits the marks, and no other order does.
  claim fits(@start, @marks, @steps.map(step => step.gift))
  claim every order: List<Gift> {
    if fits(@start, @marks, order) { order == @steps.map(step => step.gift) }
  }

  // No step takes a guess, or more foresight than the grade says, and at least two take all of it.
  claim is_well_reasoned(@start, @marks, @steps)
  claim every step in @steps { 1 <= step.foresight <= @grade.foresight }
  claim @steps.count(step => step.foresight == @grade.foresight) >= 2

  // Only a few blocks are marked, so the marks don't give the answer away.
  claim @marks.size <= @grade.max_marks

  // Each gift is poured once, and the blocks that the answer shades are those that it really fills.
  claim is_permutation(@steps.map(step => step.gift), @town.gifts())
  claim is_cast_by_the_rule(@town.mould.blocks(), @steps)
  claim keeps_to_the_marks(@marks, @steps)

  // No block is shaded twice.
  claim @steps.flat_map(step => step.filled).all_distinct(block => block)

  // The two gifts that the answer sheet tells of do touch, and are from different households.
  claim lie_side_by_side(@steps, @pair)
  claim @steps[@pair.left].gift.household != @steps[@pair.right].gift.household

// Marks every block with the iron that settles there when the gifts go in this order.
fn mark_everything(start: Casting, order: [Gift]) -> List<Mark> {
  var casting = start, marks = List<Mark>()
  for gift in order {
    pour = casting.pour(gift)
    for block in pour.filled { marks.push(Mark { block, household: gift.household }) }
    casting = pour.after
  }

  marks
}

fn is_fair(start: Casting, marks: [Mark], grade: Grade) -> Bool {
  steps = solve(start, marks, grade.foresight) else return false
  steps.all(step => step.false_starts.size <= max_false_starts)
}

// Tries the puzzle without each mark in turn, and keeps those that it can't do without.
//
// It walks backwards, and puts a needed mark on the end, so that the marks that are still to be
// tried don't move. Keep that order. Another would keep different marks, or draw them in a
// different order, and sheets that are already printed have to match their answers.
fn rub_out_needless(start: Casting, edit marks: List<Mark>, grade: Grade) {
  for at in reverse 0..marks.size {
    mark = marks.remove(at)
    if not is_fair(start, marks, grade) { marks.push(mark) }
  }
}

// Returns none if this town and order don't make a puzzle of the grade.
fn attempt(edit rng: random.Rng, grade: Grade) -> Puzzle? {
  claim if result is some(puzzle) { puzzle.grade == grade and not puzzle.town.has_spare() }

  town = Town.choose(edit rng, grade.households)
  start = Casting.start(town.mould.blocks(), town.gifts()) else panic("the gifts fill the mould")
  var order = town.gifts()
  rng.shuffle(edit order)
  var marks = mark_everything(start, order)

  // Two gifts may land in the same places whichever goes first, and then no marks are enough.
  if not is_fair(start, marks, grade) { return none }
  rng.shuffle(edit marks)
  rub_out_needless(start, edit marks, grade)

  steps = solve(start, marks, grade.foresight) else panic("the marks that are left are enough")
  if marks.size > grade.max_marks { return none }
  if steps.count(step => step.foresight == grade.foresight) < min_hardest_steps { return none }
  Puzzle { town, grade, marks, steps, pair: try neighbors.pair_with_longest_border(steps), start }
}

pub fn Puzzle.generate(seed: u64, grade: Grade) -> Puzzle {
  claim result.grade == grade
  claim not result.town.has_spare()

  var rng = random.stream(seed, Int(grade))
  loop {
    if attempt(edit rng, grade) is some(puzzle) { return puzzle }
  }
}

// This comes after the puzzle is set, so that a sheet and its answer agree whatever either leaves
// out.
pub fn Puzzle.without(self, left_out: Unwanted?) -> Puzzle {
  claim result.town == @town.without(left_out)
  claim result.grade == @grade and result.marks == @marks
  claim result.steps == @steps and result.pair == @pair
  claim if left_out is none { identical(result, self) }

  Puzzle { ..self, town: @town.without(left_out) }
}
