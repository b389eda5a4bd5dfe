// Draws the white card model that the puzzle is cut into. The light comes from the upper left.
import markup
import ./layout { Layout, foot, mouth }
import ./page { center }
import ./profile

// How far the back of the mould is drawn to the right of its cut face, and above it.
const depth_x = 28
const depth_y = 24

// The filters and gradients that the model is drawn with. A document needs them once.
pub const shadows: Html = embed "art/shadows.svg"

const base_board: Html = embed "art/base_board.svg"
const town: Html = embed "art/town.svg"

// This goes in the cathedral's belfry, which is empty until the puzzle is solved.
pub const hung_bell: Html = embed "art/hung_bell.svg"

pub fn setting() -> Html { "{base_board}{town}" }

// The mould is built of sheets of card, whose edges show on its side.
fn slab(layout: Layout) -> Html {
  (left, right, top) = (layout.left, layout.right, layout.top)
  var edges = ""
  for y in top + 12..foot by 12 { edges.add("M{right} {y}l{depth_x} -{depth_y}") }
  """
    <path class="shadow" d="M{left + 4} {foot + 4} H{right + 12} l56 -40 V{top + 50} L{right} {top}z" filter="url(#soft)"/>
    <path class="card" d="M{left} {top} l{depth_x} -{depth_y} H{right + depth_x} L{right} {top}z"/>
    <path class="card" d="M{right} {top} l{depth_x} -{depth_y} V{foot - depth_y} L{right} {foot}z" style="fill:url(#side)"/>
    <path class="score" d="{edges}"/>
    <path class="card" d="M{left} {top} H{right} V{foot} H{left}z" style="fill:url(#face)"/>

    """
}

// The holes for the pegs of the half that's been taken away.
fn peg_holes(layout: Layout) -> Html {
  var svg: Html = ""
  for x in [layout.left + 18, layout.right - 18] {
    for y in [layout.top + 46, mouth + 24] {
      svg.add(
        "<circle cx='{x}' cy='{y}' r='5' fill='#c9c3b7'/><circle cx='{x + 1}' cy='{y + 1}' r='3.6' fill='#e9e6de'/>\n"
      )
    }
  }

  svg
}

// How the households got up there.
fn ladder(layout: Layout) -> Html {
  (x, top, bottom) = (layout.right + 6, layout.top - 24, foot + 6)
  lean = 26
  var path = "M{x} {top}L{x + lean} {bottom}M{x + 13} {top - 9}L{x + 13 + lean} {bottom - 9}"
  for y in top + 10..bottom - 4 by 13 {
    path.add("M{x + lean * (y - top) / (bottom - top)} {y}l13 -9")
  }

  """
    <path d="{path}" fill="none" stroke="#a9a397" stroke-width="3.4"/>
    <path d="{path}" fill="none" stroke="#fff" stroke-width="2.2"/>

    """
}

// The shade that the edge of a hollow throws into it.
fn recess(outline: Str) -> Html { "<path d='{outline}' filter='url(#recess)'/>\n" }

// The bell's shape, with the loops that it will hang from.
fn hollow(layout: Layout) -> Html {
  y = profile.crown(layout)
  loops = "M{center - 46} {y + 12} c-12 -34 14 -46 28 -34 c4 -16 32 -16 36 0 c14 -12 40 0 28 34z"
  eyes = "M{center - 32} {y + 4} c-6 -20 16 -24 16 0z M{center + 32} {y + 4} c6 -20 -16 -24 -16 0z"
  bell = profile.smooth(layout)
  """
    <path class="card hollow" d="{loops}"/>{recess(loops)}<path class="card" d="{eyes}"/>
    <path class="card hollow" d="{bell}"/>{recess(bell)}
    """
}

// Everything that goes behind the spouts and the blocks.
pub fn mould(layout: Layout) -> Html {
  Html.join([slab(layout), ladder(layout), peg_holes(layout), hollow(layout)])
}

// This goes over the empty blocks, to sink them into the card.
pub fn shade_on_blocks(layout: Layout) -> Html { recess(profile.stepped(layout)) }
