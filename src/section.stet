// Draws the mould's cut face, which has the puzzle itself: blocks, spouts and marks.
import markup
import ./casting { Block }
import ./deduction { Mark, Step }
import ./layout { Layout, mouth }
import ./page { pencil, text }
import ./town { Town }

fn square(layout: Layout, block: Block, class: Str, fill: Str) -> Html {
  (x, y) = layout.corner(block)
  "<rect class='{class}' x='{x}' y='{y}' width='{layout.cell}' height='{layout.cell}' fill='{fill}'/>\n"
}

pub fn empty_blocks(layout: Layout) -> Html {
  Html.join(layout.mould.blocks().map(block => square(layout, block, "block", "#fff")))
}

// The sides of these blocks that aren't shared between two of them.
fn border(layout: Layout, blocks: [Block]) -> Text {
  corners = blocks.map(block => layout.corner(block))
  cell = layout.cell
  var path = ""
  for (x, y) in corners {
    if not corners.has((x, y - cell)) { path.add("M{x} {y}h{cell}") }
    if not corners.has((x, y + cell)) { path.add("M{x} {y + cell}h{cell}") }
    if not corners.has((x - cell, y)) { path.add("M{x} {y}v{cell}") }
    if not corners.has((x + cell, y)) { path.add("M{x + cell} {y}v{cell}") }
  }

  path
}

fn ring(layout: Layout, block: Block) -> Html {
  (x, y) = layout.middle(block)
  "<circle cx='{x}' cy='{y}' r='12' fill='#fff' stroke='#33302b'/>\n"
}

fn label(layout: Layout, block: Block, class: Str, words: Str) -> Html {
  (x, y) = layout.middle(block)
  text(x, y + 5, "{class} middle", words)
}

// Shades in each gift, and rings the blocks that the puzzle marked.
pub fn filled_blocks(layout: Layout, town: Town, marks: [Mark], steps: [Step]) -> Html {
  var svg: Html = "", borders = ""
  for step in steps {
    household = step.gift.household
    for block in step.filled {
      svg.add(square(layout, block, "iron", pencil(household).tint))
      if marks.any(mark => mark.block == block) { svg.add(ring(layout, block)) }
      svg.add(label(layout, block, "owner", town.households[household].initial()))
    }

    borders.add(border(layout, step.filled))
  }

  "{svg}<path class='border' d='{borders}'/>\n"
}

// Shades in one gift, and numbers its blocks in the order that they fill. A marked one is left
// clear for its ring. The style `poured`, in art/booklet.html, has to look like `iron`, in
// art/style.svg. Both files go into a booklet as they are, so joining the two would change its
// bytes.
pub fn numbered_blocks(layout: Layout, marks: [Mark], household: Size, filled: [Block]) -> Html {
  var svg: Html = ""
  for at, block in filled {
    svg.add(square(layout, block, "poured", pencil(household).tint))
    if not marks.any(mark => mark.block == block) {
      svg.add(label(layout, block, "count bold", "{at + 1}"))
    }
  }

  "{svg}<path class='border' d='{border(layout, filled)}'/>\n"
}

// These leave a block's own color showing, so that an empty one doesn't look filled.
pub fn ringed_marks(layout: Layout, town: Town, marks: [Mark]) -> Html {
  var svg: Html = ""
  for mark in marks {
    svg.add(ring(layout, mark.block))
    svg.add(label(layout, mark.block, "ringed", town.households[mark.household].initial()))
  }

  svg
}

// Each mark has a letter as well as a color, so that a sheet can be printed in black and white.
pub fn marked_blocks(layout: Layout, town: Town, marks: [Mark]) -> Html {
  var svg: Html = ""
  for mark in marks {
    (x, y) = layout.corner(mark.block)
    initial = town.households[mark.household].initial()
    svg.add(square(layout, mark.block, "marked", pencil(mark.household).tint))
    svg.add(text(x + layout.cell / 2, y + layout.cell / 2 + 7, "mark bold middle", initial))
  }

  svg
}

// A funnel for each household, with a channel down to the bell. Its letter is repeated under the
// mouth, since that's where solving starts.
pub fn spouts(layout: Layout, town: Town) -> Html {
  var svg: Html = ""
  for at, household in town.households {
    (x, top, color) = (layout.column_middle(household.spout), layout.top, pencil(at))
    svg.add("""
      <path d="M{x - 3} {top} h6 V{layout.column_top(household.spout)} h-6z" fill="#e4e0d7" stroke="#b9b3a7" stroke-width=".7"/>
      <path d="M{x - 15} {top} h30 l-4 17 l-8 9 h-6 l-8 -9z" fill="{color.tint}" stroke="{color.line}" stroke-width=".8"/>
      <path d="M{x} {mouth + 12} l5 7 h-10z" fill="{color.line}"/>

      """)

    svg.add(text(x, top + 16, "spout bold middle", household.initial()))
    svg.add(text(x, mouth + 32, "small middle", household.initial()))
  }

  svg
}
