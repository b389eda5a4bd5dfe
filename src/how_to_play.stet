// Draws the worked example, pour by pour. example.tests checks what the captions say.
import markup
import ./example { marks, village }
import ./figures
import ./layout { Layout, foot, mouth }
import ./page { center, margin, page_width, text }
import ./roster
import ./section

pub const title = "How to play"

const rules: List<Text> = [
  "The households pour one at a time, each its whole gift. Iron fills the lowest",
  "empty blocks, nearest its own spout first, going left when it’s a tie.",
  "A lettered block is a mark, and shows whose iron settled there. A gift must",
  "cover all its own marks and nobody else’s. Only one order does that.",
  "To find it, start at the bottom, and try each gift in turn.",
]

// A picture of this household's pour, after so many right ones.
data Panel { turns: Size, household: Size, is_right: Bool, heading: Text, caption: List<Text> }

const panels: List<Panel> = [
  Panel {
    turns: 0,
    household: 0,
    is_right: false,
    heading: "Not A: a mark rules it out",
    caption: [
      "Poured first, A’s 7 blocks would fill",
      "the bottom row, and never reach the",
      "mark that says A. So A isn’t first.",
      "B would miss its own mark too.",
    ],
  },
  Panel {
    turns: 0,
    household: 3,
    is_right: false,
    heading: "Not D: nobody can follow it",
    caption: [
      "D fits, since it has no mark and covers",
      "none. But think one more pour ahead.",
      "Next, A or C would cover B’s mark,",
      "and B would miss it. So D isn’t first.",
    ],
  },
  Panel {
    turns: 0,
    household: 2,
    is_right: true,
    heading: "C pours first",
    caption: [
      "That leaves C. Its iron lands under its",
      "spout, and spreads. For its 4th block,",
      "two are equally near the spout.",
      "That’s a tie, so the iron goes left.",
    ],
  },
  Panel {
    turns: 1,
    household: 0,
    is_right: true,
    heading: "A pours second",
    caption: [
      "B would miss its mark, and D would",
      "cover both. A fits. It runs past C to",
      "finish the bottom row before it rises,",
      "and so it ends up in two pieces.",
    ],
  },
  Panel {
    turns: 2,
    household: 1,
    is_right: true,
    heading: "B pours third",
    caption: [
      "D would cover B’s mark, so it’s B.",
      "The mark is the lowest empty block,",
      "and fills first, though it’s far from",
      "B’s spout. Then the iron rises a row.",
    ],
  },
  Panel {
    turns: 3,
    household: 3,
    is_right: true,
    heading: "D pours last",
    caption: [
      "The last gift fills the mould exactly,",
      "and both marks have their own iron.",
      "The order of pouring is C, A, B, D.",
    ],
  },
]

const cell = 32
const picture_width = 236

// The mould is laid out where a sheet's would be, and `picture` moves it.
const small = Layout {
  mould: village.mould,
  cell,
  left: center - picture_width / 2,
  right: center + picture_width / 2,
  top: mouth - village.mould.rows() * cell - 36,
}

// The mould's cut face with this in its blocks, and its top left corner here.
fn picture(x: Int, y: Int, content: Html) -> Html {
  """
    <g transform="translate({x - small.left} {y - small.top})">
    <path class="card" d="M{small.left} {small.top} H{small.right} V{foot} H{small.left}z" style="fill:#f3f1eb"/>
    {section.spouts(small, village)}{section.empty_blocks(small)}{content}</g>

    """
}

// The puzzle as a sheet would set it, beside the rules. No other picture here shows a keepsake.
fn setting() -> Html {
  people = figures.at_spouts(small, village, :waiting)
  top: Html =
    "<path class='card' d='M{small.left} {small.top} l6 -18 H{small.right - 6} l6 18z'/>\n"
  var svg = picture(margin, 192, "{top}{people}{section.marked_blocks(small, village, marks)}")
  left = margin + picture_width + 18
  for at, line in rules { svg.add(text(left, 150 + at * 21, "", line)) }
  for at, household in village.households {
    svg.add(roster.entry(left, 248 + at * 43, page_width - margin - left, at, household))
  }

  "<g class='setting'>\n{svg}</g>\n"
}

fn panel(x: Int, y: Int, shown: Panel) -> Html {
  trial = example.trial(shown.turns, shown.household)
  earlier = section.filled_blocks(small, village, marks, trial.earlier)
  poured = section.numbered_blocks(small, marks, shown.household, trial.filled)
  later_marks = marks.filter(mark => not trial.earlier.any(step => step.filled.has(mark.block)))
  var svg =
    text(x, y, if shown.is_right { "large bold" } else { "large bold wrong" }, shown.heading)
  svg.add(
    picture(x, y + 10, "{earlier}{poured}{section.ringed_marks(small, village, later_marks)}")
  )
  for at, line in shown.caption { svg.add(text(x, y + 234 + at * 18, "caption small", line)) }
  "<g class='panel'>\n{svg}</g>\n"
}

pub fn drawing() -> Html {
  var svg = page.heading(title, "A small bell, worked out pour by pour")
  svg.add(setting())
  key = "Below, the rings are the marks, and the numbers show the order in which a gift fills its blocks."
  svg.add(text(center, 448, "italic quiet middle", key))
  across = (page_width - 2 * margin - picture_width) / 2
  for at, shown in panels {
    svg.add(panel(margin + at % 3 * across, 488 + at / 3 * 330, shown))
  }

  svg
}
