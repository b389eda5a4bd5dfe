import random
import ./model

fn box(columns: Size, rows: Size) -> List<Block> {
  List.filled_by(columns * rows, at => Block { row: at / columns, column: at % columns })
}

// Solves a mould that's one row of four blocks. A gift is (spout, size), and a mark is (column,
// household). Each step comes back as (household, foresight).
fn solve_row(pours: [(Size, Size)], marked: [(Size, Size)], limit: Size) -> List<(Size, Size)>? {
  var gifts = List<Gift>()
  for household, (spout, size) in pours { gifts.push(Gift { household, spout, size }) }
  casting = Casting.start(box(4, 1), gifts) else panic("the gifts fill the mould")
  marks = marked.map(((column, household)) => Mark { block: Block { row: 0, column }, household })
  steps = try solve(casting, marks, limit)
  steps.map(step => (step.gift.household, step.foresight))
}

test "one mark can settle who went first" {
  expect solve_row([(0, 2), (1, 2)], [(0, 1)], 1) == [(1, 1), (0, 1)]
}

test "two gifts that land in the same place in either order can't be told apart" {
  expect solve_row([(0, 2), (3, 2)], [(0, 0), (1, 0), (2, 1), (3, 1)], 9) is none
}

test "marks that no order fits have no solution" {
  expect solve_row([(0, 2), (1, 2)], [(0, 1), (3, 1)], 9) is none
}

test "a false start takes foresight to rule out" {
  // Household 0 could go first, but then nobody could follow.
  gifts: List<(Size, Size)> = [(0, 1), (0, 2), (0, 1)]
  expect solve_row(gifts, [(2, 2)], 1) is none
  expect solve_row(gifts, [(2, 2)], 2) == [(1, 2), (2, 1), (0, 1)]
}

test "the solver agrees with trying every order, whether or not there's one answer" {
  var rng = random.new(1), seen = Set<Int>()
  for _ in 0..400 {
    blocks = box(4, 4)
    var gifts = List<Gift>()
    for household, size in [2, 3, 3, 4, 4] {
      gifts.push(Gift { household, spout: rng.below(4), size })
    }

    owners = model.cast(blocks, rng.sample(gifts, 5))
    marks = rng.sample(blocks, rng.below(9)).map(block => Mark { block, household: owners[block] })
    casting = Casting.start(blocks, gifts) else panic("the gifts fill the mould")
    expected = model.only_solution(blocks, gifts, marks)
    seen.add(expected?.foresight else 0)
    for limit in 1..=5 {
      found = solve(casting, marks, limit)
      if expected is some(solution) and solution.foresight <= limit {
        steps = found else panic("the solver missed a solution")
        expect steps.map(step => step.gift) == solution.order
        expect steps.map(step => Int(step.foresight)).max() == solution.foresight
        expect steps.all(step => step.filled.all(block => owners[block] == step.gift.household))
      } else {
        expect found is none
      }
    }
  }

  expect seen.has_all(Set.of([0, 1, 2, 3]))
}
