import random

test "any mould has room for its spouts, and leaves room for the figures above it" (seed: u64) {
  var rng = random.new(seed)
  layout = Layout(Mould.choose(edit rng))
  expect layout.cell >= 34 and layout.top >= 166 and layout.left >= 120
}
