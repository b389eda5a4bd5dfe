// Lays out the printed sheets.
import markup
import ./card
import ./deduction { Mark, Step }
import ./layout { Layout }
import ./neighbors
import ./page { center, margin, page_width, text, title }
import ./puzzle { Grade, Puzzle }
import ./roster
import ./scene
import ./section
import ./town { Town, max_households }

// A sheet, which may be printed alone or bound in a booklet.
pub type Sheet { name: Text, heading: Html, body: Html }

pub fn Sheet.svg(self) -> Text { page.document(@name, "{@heading}{card.shadows}{@body}") }

// This is for a document that already has the styles and the shadows.
pub fn Sheet.drawing(self) -> Html { "{@heading}{@body}" }

const rules: List<Text> = [
  "The households pour one at a time, each its whole gift. Iron fills the lowest empty blocks, nearest its own spout",
  "first, going left when it’s a tie. It runs freely past iron that is already there. A lettered block shows whose iron",
  "settled in it. Only one order fits: work out who poured when, and shade in each gift as you go.",
]

table advice(grade: Grade) -> Str {
  :easy   => "Only one will fit each time."
  :medium => "If several fit, think two pours ahead."
  :hard   => "If several fit, think up to three pours ahead."
}

fn heading(opening: Str, town: Town, grade: Grade, seed: u64) -> Html {
  // This warns that the number and grade alone would bring a keepsake back.
  sign = if town.has_spare() { " · one keepsake changed" } else { "" }
  page.heading(title, "{opening} {town.name} · No. {seed} · {grade.name}{sign}")
}

// Lists the households and their gifts.
fn two_column_roster(town: Town) -> Html {
  (gutter, rows) = (44, town.households.size.ceil_div(2))
  width = (page_width - 2 * margin - gutter) / 2

  // A shorter list starts lower.
  top = 840 + (max_households.ceil_div(2) - rows) * 14
  var svg: Html = ""
  for at, household in town.households {
    (x, y) = (margin + at / rows * (width + gutter), top + at % rows * 43)
    svg.add(roster.entry(x, y, width, at, household))
  }

  svg
}

fn order_boxes(count: Size) -> Html {
  var svg = text(center, 1082, "italic quiet middle", "The order of pouring")
  for turn in 0..count {
    x = center - count * 28 + turn * 56 + 28
    svg.add(
      "<rect class='box' x='{x - 21}' y='1092' width='42' height='42' rx='3' fill='none' stroke='#a9a397'/>\n"
    )
    svg.add(text(x, 1150, "small quiet middle", "{turn + 1}"))
  }

  svg
}

// This isn't given the answer, so it can't give it away.
pub fn puzzle_sheet(town: Town, marks: [Mark], grade: Grade, seed: u64) -> Sheet {
  layout = Layout(town.mould)
  var svg = scene.drawing(layout, town, :waiting)
  svg.add(section.empty_blocks(layout))
  svg.add(section.marked_blocks(layout, town, marks))
  svg.add(card.shade_on_blocks(layout))
  for at, line in rules { svg.add(text(center, 754 + at * 20, "middle", line)) }
  how_to_start =
    "Start at the bottom. A gift must cover all its own letters and nobody else’s. {advice(grade)}"
  svg.add(text(center, 819, "italic quiet middle", how_to_start))
  svg.add(two_column_roster(town))
  svg.add(order_boxes(town.households.size))
  Sheet {
    name: "{title}, No. {seed}",
    heading: heading("The bell of", town, grade, seed),
    body: svg,
  }
}

// Says why no other gift could have gone at this step.
fn reason(town: Town, step: Step) -> Text {
  initials = step.false_starts.map(gift => town.households[gift.household].initial())
  last = initials.last() else return "No other gift fits the marks here."
  others = initials[..initials.size - 1].join(", ")
  rivals = if others.is_empty() {
    "Gift {last} also fits"
  } else {
    "Gifts {others} and {last} also fit"
  }

  dead_end = match step.foresight {
    2 => "then nobody can follow"
    3 => "at most one more can follow"
    else => panic("a false start takes two or three pours to rule out")
  }

  "{rivals}, but {dead_end}."
}

fn pouring_order(town: Town, steps: [Step]) -> Html {
  // A shorter list starts lower.
  top = 842 + (max_households - steps.size) * 8
  var svg: Html = ""
  for turn, step in steps {
    y = top + turn * 31
    household = town.households[step.gift.household]
    why = if turn + 1 == steps.size { "The last gift fills the mould." } else { reason(town, step) }
    lines = [
      text(margin + 18, y + 18, "quiet end", "{turn + 1}"),
      roster.badge(margin + 28, y, step.gift.household, household),
      text(margin + 64, y + 18, "bold", household.surname),
      text(margin + 164, y + 18, "italic", household.keepsake.description),
      text(center + 38, y + 18, "small end", "{step.gift.size} blocks"),
      text(center + 50, y + 18, "small quiet", why),
    ]

    svg.add("<g class='turn'>\n{Html.join(lines)}</g>\n")
  }

  svg
}

fn story(solved: Puzzle) -> Html {
  left = solved.town.households[solved.steps[solved.pair.left].gift.household]
  right = solved.town.households[solved.steps[solved.pair.right].gift.household]
  var svg: Html = ""
  for at, line in neighbors.story(left, right) {
    svg.add(text(center, 769 + at * 24, "story large italic middle", line))
  }

  svg
}

pub fn answer_sheet(solved: Puzzle, seed: u64) -> Sheet {
  town = solved.town
  layout = Layout(town.mould)
  var svg = scene.drawing(layout, town, :cheering)
  svg.add(section.filled_blocks(layout, town, solved.marks, solved.steps))
  svg.add(text(center, 739, "key small quiet middle", "The rings are the puzzle’s marks."))
  svg.add(story(solved))
  svg.add(pouring_order(town, solved.steps))
  Sheet {
    name: "{title}: the answer to No. {seed}",
    heading: heading("The answer for", town, solved.grade, seed),
    body: svg,
  }
}
