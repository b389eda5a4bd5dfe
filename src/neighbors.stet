// Finds two gifts that ended up side by side, and tells of them.
import ./casting { Block }
import ./deduction { Step }
import ./keepsakes { Theme }
import ./town { Household }

// Two steps of the pouring, by their positions in it.
pub data Neighbors { left: Size, right: Size }

// Whether these are two different gifts, and in some row one's iron is just left of the other's.
pub spec fn lie_side_by_side(steps: [Step], pair: Neighbors) -> Bool {
  pair.left < steps.size
    and pair.right < steps.size
    and pair.left != pair.right
    and any a in steps[pair.left].filled {
      any b in steps[pair.right].filled { a.row == b.row and a.column + 1 == b.column }
    }
}

fn touches_on_left(left: [Block], right: [Block]) -> Bool {
  left.any(a => right.any(b => a.row == b.row and a.column + 1 == b.column))
}

fn shared_sides(left: [Block], right: [Block]) -> Int {
  left.sum(a => right.count(b => (a.row - b.row).abs() + (a.column - b.column).abs() == 1))
}

// Of the pairs that meet in a row, returns the one with the longest border. It's none only if every
// row holds a single gift.
pub fn pair_with_longest_border(steps: [Step]) -> Neighbors? {
  claim if result is some(pair) { lie_side_by_side(steps, pair) }

  var pairs = List<Neighbors>()
  for left in 0..steps.size {
    for right in 0..steps.size { pairs.push(Neighbors { left, right }) }
  }

  pairs.retain(pair => {
    pair.left != pair.right and touches_on_left(steps[pair.left].filled, steps[pair.right].filled)
  })

  pairs.max_by(pair => shared_sides(steps[pair.left].filled, steps[pair.right].filled))
}

// The answer sheet's line, broken where it's printed.
pub fn story(left: Household, right: Household) -> List<Text> {
  (first, second) = (left.keepsake, right.keepsake)
  [
    "The {left.surname} {first.noun}, {first.memory},",
    "came to rest beside the {right.surname} {second.noun}, {second.memory}.",
    epilogue(first.theme, second.theme),
  ]
}

// What becomes of two keepsakes that lie side by side. Their order doesn't matter.
fn epilogue(a: Theme, b: Theme) -> Str {
  match (a, b) {
    (:work, :work) => "At last they both have Sundays off, and they spend them ringing."
    (:work, :childhood) | (:childhood, :work) =>
      "One will wake the town, and the other will ask for five more minutes."
    (:work, :home) | (:home, :work) => "Together they will call everyone in for supper."
    (:work, :love) | (:love, :work) => "Neither ever knew when to give up."
    (:work, :mischief) | (:mischief, :work) =>
      "One will keep the hours, and the other will add a thirteenth."
    (:childhood, :childhood) => "Nobody will ever tell them to be quiet again."
    (:childhood, :home) | (:home, :childhood) =>
      "On still evenings, that side of the bell sounds like being called indoors."
    (:childhood, :love) | (:love, :childhood) =>
      "They will ring for weddings, and in due course for christenings."
    (:childhood, :mischief) | (:mischief, :childhood) => "The bishop has been warned."
    (:home, :home) => "People say that side of the bell is always a little warm."
    (:home, :love) | (:love, :home) => "Anyone who is lost in the fog can walk towards that note."
    (:home, :mischief) | (:mischief, :home) =>
      "The two families have not spoken in years, and now they ring as one."
    (:love, :love) => "That side of the bell holds its note a little longer than it needs to."
    (:love, :mischief) | (:mischief, :love) =>
      "That may be why the bell seems to laugh at weddings."
    (:mischief, :mischief) => "If the bell is ever a little flat, you will know where to look."
  }
}
