// Lemmas about foresight.
part of deduction

// A gift looks possible if it agrees with the marks, and some gift then looks possible after it.
proof fn looks_possible_by_first_pour(casting: Casting, marks: [Mark], gift: Gift, pours: Int) {
  require casting.waiting.has(gift), pours >= 1

  spec after = casting.pour(gift).after
  claim looks_possible(casting, marks, gift, pours)
    == (fits_so_far(casting, marks, [gift])
      and (pours == 1
        or after.waiting.is_empty()
        or any next in after.waiting { looks_possible(after, marks, next, pours - 1) }))

  if looks_possible(casting, marks, gift, pours) {
    prove every run: List<Gift> {
      if run.first() == gift
          and run.size == min(pours, casting.waiting.size)
          and fits_so_far(casting, marks, run)
          and run.size > 1 {
        after.waiting.has(run[1]) and looks_possible(after, marks, run[1], pours - 1)
      }
    }
  }

  if fits_so_far(casting, marks, [gift]) and pours > 1 and not after.waiting.is_empty() {
    prove every run: List<Gift> {
      if run.size == min(pours - 1, after.waiting.size) and fits_so_far(after, marks, run) {
        looks_possible(casting, marks, gift, pours)
      }
    } by {
      shows_possible(casting, marks, [gift] + run, pours)
    }
  }
}

// Names the run that `looks_possible` asks for.
proof fn shows_possible(casting: Casting, marks: [Mark], run: [Gift], pours: Int) {
  require 1 <= run.size == min(pours, casting.waiting.size), fits_so_far(casting, marks, run)
  claim looks_possible(casting, marks, run[0], pours)
}

proof fn prefix_fits(casting: Casting, marks: [Mark], run: [Gift], size: Int) {
  require fits_so_far(casting, marks, run), 0 <= size <= run.size
  claim fits_so_far(casting, marks, run[..size])
  decreases size

  if size > 0 {
    prefix_fits(casting.pour(run[0]).after, marks, run[1..], size - 1)
  }
}

proof fn fitting_order_is_whole(casting: Casting, marks: [Mark], order: [Gift]) {
  require fits(casting, marks, order)
  claim fits_so_far(casting, marks, order) and order.size == casting.waiting.size
  decreases order.size

  if order.size > 0 {
    fitting_order_is_whole(casting.pour(order[0]).after, marks, order[1..])
  }
}

// No amount of thinking ahead rules out the start of an order that fits.
proof fn answer_looks_possible(casting: Casting, marks: [Mark], order: [Gift], pours: Int) {
  require fits(casting, marks, order), pours >= 1
  claim if order.size > 0 { looks_possible(casting, marks, order[0], pours) }

  if order.size > 0 {
    fitting_order_is_whole(casting, marks, order)
    prefix_fits(casting, marks, order, min(pours, order.size))
  }
}

// Thinking less far ahead never rules out more.
proof fn less_foresight_keeps(casting: Casting, marks: [Mark], gift: Gift, fewer: Int, pours: Int) {
  require 1 <= fewer <= pours
  claim if looks_possible(casting, marks, gift, pours) {
    looks_possible(casting, marks, gift, fewer)
  }

  prove every run: List<Gift> {
    if run.first() == gift
        and run.size == min(pours, casting.waiting.size)
        and fits_so_far(casting, marks, run) {
      looks_possible(casting, marks, gift, fewer)
    }
  } by {
    prefix_fits(casting, marks, run, min(fewer, run.size))
  }
}

// The first foresight that leaves just one of the starts is just what that gift needs.
proof fn first_to_leave_one(
  casting: Casting,
  marks: [Mark],
  starts: [Gift],
  gift: Gift,
  foresight: Int,
) {
  require foresight >= 1
  require every each in starts { casting.waiting.has(each) }
  require every each in casting.waiting {
    if looks_possible(casting, marks, each, 1) { starts.has(each) }
  }

  require starts.filter(each => looks_possible(casting, marks, each, foresight)) == [gift]
  require every pours in 1..foresight {
    starts.count(each => looks_possible(casting, marks, each, pours)) != 1
  }

  claim every each in casting.waiting {
    looks_possible(casting, marks, each, foresight) == (each == gift)
  }

  claim every pours in 1..foresight {
    any rival in casting.waiting {
      rival != gift and looks_possible(casting, marks, rival, pours)
    }
  }

  filter_is(starts, each => looks_possible(casting, marks, each, foresight))
  prove looks_possible(casting, marks, gift, foresight)
  prove every each in casting.waiting {
    looks_possible(casting, marks, each, foresight) == (each == gift)
  } by {
    less_foresight_keeps(casting, marks, each, 1, foresight)
  }

  prove every pours in 1..foresight {
    any rival in casting.waiting {
      rival != gift and looks_possible(casting, marks, rival, pours)
    }
  } by {
    less_foresight_keeps(casting, marks, gift, pours, foresight)
    if every each in starts {
      each == gift or not looks_possible(casting, marks, each, pours)
    } {
      count_same(
        starts,
        each => looks_possible(casting, marks, each, pours),
        each => looks_possible(casting, marks, each, foresight),
      )
    }
  }
}
