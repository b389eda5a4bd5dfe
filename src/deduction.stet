// Works out the pouring order from the marks, as a person would: from the first pour onwards, and
// only ever taking a gift once every other has been ruled out.
import ./casting { Block, Casting, Gift, fills_before }

part proofs/deduction

// A block that's known to hold this household's iron.
pub data Mark { block: Block, household: Size }

pub data Step {
  gift: Gift,
  filled: List<Block>,
  // How many pours, counting this one, have to be tried before no other gift is left.
  foresight: Size,
  // The other gifts that agree with the marks here, and only get stuck later.
  false_starts: List<Gift>,
}

// A pour agrees with the marks if it covers all of its own household's, and nobody else's.
fn agrees(marks: [Mark], gift: Gift, filled: [Block]) -> Bool {
  marks.all(mark => filled.has(mark.block) == (mark.household == gift.household))
}

// Whether this order pours every waiting gift once, and leaves the named household's iron, and no
// other, in each marked block.
pub spec fn fits(casting: Casting, marks: [Mark], order: [Gift]) -> Bool {
  decreases order.size

  gift = order.first() else return casting.waiting.is_empty()
  if not casting.waiting.has(gift) { return false }
  pour = casting.pour(gift)
  (every mark in marks {
    pour.filled.has(mark.block) == (mark.household == gift.household)
  }) and fits(pour.after, marks, order[1..])
}

// Whether the steps' blocks are just where the sheet's rule puts their iron. This doesn't call
// `pour`, so it can't share a mistake with it.
pub spec fn is_cast_by_the_rule(blocks: [Block], steps: [Step]) -> Bool {
  is_permutation(steps.flat_map(step => step.filled), blocks)
    and (every step in steps { step.filled.size == step.gift.size })
    and every later in 0..steps.size {
      every earlier in 0..later { passes_over_none(steps[earlier], steps[later].filled) }
    }
}

// Whether this step's iron was right to leave all these blocks empty.
pub spec fn passes_over_none(step: Step, blocks: [Block]) -> Bool {
  every full in step.filled {
    every left in blocks { not fills_before(left, full, step.gift.spout) }
  }
}

// Whether each marked block is filled by the household that it names, and by no other.
pub spec fn keeps_to_the_marks(marks: [Mark], steps: [Step]) -> Bool {
  every step in steps {
    every mark in marks {
      step.filled.has(mark.block) == (mark.household == step.gift.household)
    }
  }
}

// Like `fits`, but the run may stop while some gifts are still waiting.
pub spec fn fits_so_far(casting: Casting, marks: [Mark], run: [Gift]) -> Bool {
  decreases run.size

  gift = run.first() else return true
  if not casting.waiting.has(gift) { return false }
  pour = casting.pour(gift)
  (every mark in marks {
    pour.filled.has(mark.block) == (mark.household == gift.household)
  }) and fits_so_far(pour.after, marks, run[1..])
}

// Whether this gift could still be next, for all that someone who thinks this many pours ahead can
// tell.
pub spec fn looks_possible(casting: Casting, marks: [Mark], gift: Gift, pours: Int) -> Bool {
  any run: List<Gift> {
    run.first() == gift
      and run.size == min(pours, casting.waiting.size)
      and fits_so_far(casting, marks, run)
  }
}

// Whether the step's foresight leaves its gift and no other, and any less would leave a rival.
pub spec fn needs_just_its_foresight(casting: Casting, marks: [Mark], step: Step) -> Bool {
  (every gift in casting.waiting {
    looks_possible(casting, marks, gift, step.foresight) == (gift == step.gift)
  })
    and every pours in 1..step.foresight {
      any rival in casting.waiting {
        rival != step.gift and looks_possible(casting, marks, rival, pours)
      }
    }
}

// Whether the step's false starts are all the other gifts that fit the marks there, and no more.
pub spec fn lists_its_false_starts(casting: Casting, marks: [Mark], step: Step) -> Bool {
  every gift in casting.waiting + step.false_starts {
    step.false_starts.has(gift) == (gift != step.gift and fits_so_far(casting, marks, [gift]))
  }
}

// Whether each step's reasoning is right, once the steps before it have been poured.
pub spec fn is_well_reasoned(casting: Casting, marks: [Mark], steps: [Step]) -> Bool {
  decreases steps.size

  step = steps.first() else return true
  casting.waiting.has(step.gift)
    and needs_just_its_foresight(casting, marks, step)
    and lists_its_false_starts(casting, marks, step)
    and is_well_reasoned(casting.pour(step.gift).after, marks, steps[1..])
}

// Whether some run of this many pours, or of all that are left, starts with this gift and agrees
// with the marks.
fn holds_up(casting: Casting, marks: [Mark], gift: Gift, pours: Size) -> Bool {
  require casting.waiting.has(gift)
  claim if pours >= 1 { result == looks_possible(casting, marks, gift, pours) }
  claim if result { agrees(marks, gift, casting.pour(gift).filled) }
  claim every order: List<Gift> {
    if fits(casting, marks, order) and order[0] == gift { result }
  } by {
    if fits(casting, marks, order) and pours >= 1 {
      answer_looks_possible(casting, marks, order, pours)
    }
  }

  proof if pours >= 1 { looks_possible_by_first_pour(casting, marks, gift, pours) }
  pour = casting.pour(gift)
  if not agrees(marks, gift, pour.filled) { return false }
  if pours <= 1 or pour.after.waiting.is_empty() { return true }
  for next in pour.after.waiting {
    if holds_up(pour.after, marks, next, pours - 1) { return true }
  }

  false
}

// Finds the gift that has to be next, looking no further ahead than it takes.
fn next_step(casting: Casting, marks: [Mark], max_foresight: Size) -> Step? {
  claim if result is some(step) {
    casting.waiting.has(step.gift)
      and step.filled == casting.pour(step.gift).filled
      and agrees(marks, step.gift, step.filled)
      and 1 <= step.foresight <= max_foresight
  }

  claim every order: List<Gift> {
    if result is some(step) and fits(casting, marks, order) { order.first() == step.gift }
  }

  claim if result is some(step) { needs_just_its_foresight(casting, marks, step) }
  claim if result is some(step) { lists_its_false_starts(casting, marks, step) }

  starts = casting.waiting.filter(gift => holds_up(casting, marks, gift, 1))
  for foresight in 1..=max_foresight {
    invariant every pours in 1..foresight {
      starts.count(gift => looks_possible(casting, marks, gift, pours)) != 1
    }

    if starts.filter(gift => holds_up(casting, marks, gift, foresight)) is [gift] {
      proof first_to_leave_one(casting, marks, starts, gift, foresight)
      false_starts = starts.filter(other => other != gift)
      return Step { gift, filled: casting.pour(gift).filled, foresight, false_starts }
    }
  }

  none
}

// Returns none if at some point it would take a guess, or more foresight than this.
pub fn solve(casting: Casting, marks: [Mark], max_foresight: Size) -> List<Step>? {
  // The order that it finds fits the marks, and no other does.
  claim if result is some(steps) { fits(casting, marks, steps.map(step => step.gift)) }
  claim every order: List<Gift> {
    if result is some(steps) and fits(casting, marks, order) {
      order == steps.map(step => step.gift)
    }
  }

  // Each gift is poured once, and each step has the blocks that it really fills.
  claim if result is some(steps) {
    is_permutation(steps.map(step => step.gift), casting.waiting)
      and is_cast_by_the_rule(casting.empty, steps)
      and keeps_to_the_marks(marks, steps)
  }

  // Each step needs just the foresight that it says, and that's within the limit.
  claim if result is some(steps) { is_well_reasoned(casting, marks, steps) }
  claim if result is some(steps) {
    every step in steps { 1 <= step.foresight <= max_foresight }
  }

  if casting.waiting.is_empty() { return [] }
  step = try next_step(casting, marks, max_foresight)
  after = casting.pour(step.gift).after
  rest = try solve(after, marks, max_foresight)

  // Any order that fits starts with this step, and its remainder fits what's left.
  prove every order: List<Gift> {
    if fits(casting, marks, order) { order == [step.gift] + rest.map(later => later.gift) }
  } by {
    if fits(casting, marks, order) { prove fits(after, marks, order[1..]) }
  }

  // The later steps fill only what this one left empty.
  prove is_permutation(rest.flat_map(later => later.filled), after.empty)
  prove every later in rest {
    every block in later.filled { after.empty.has(block) }
  }

  prove every later in rest { passes_over_none(step, later.filled) }

  [step] + rest
}
