// Lays out the printed sheets.
import markup
import ./deduction { Mark }
import ./layout { Layout }
import ./page { center, margin, page_width, pencil, text }
import ./puzzle { Grade }
import ./section
import ./town { Household, Town }

const title = "Whose Iron Went Where"

const rules: List<Text> = [
  "The households pour one at a time, each its whole gift. Iron fills the lowest empty blocks, nearest its own spout",
  "first, going left when it’s a tie. It runs freely past iron that is already there. A lettered block shows whose iron",
  "settled in it. Only one order fits: work out who poured when, and shade in each gift as you go.",
]

table advice(grade: Grade) -> Str {
  :easy   => "Only one will fit each time."
  :medium => "If several fit, think two pours ahead."
  :hard   => "If several fit, think up to three pours ahead."
}

fn heading(subtitle: Str, grade: Grade, seed: u64) -> Html {
  Html.join([
    text(center, 72, "title middle", title),
    text(center, 98, "italic quiet middle", "{subtitle} · No. {seed} · {grade.name}"),
  ])
}

// A household's letter on a square of its color.
fn badge(x: Int, y: Int, at: Size, household: Household) -> Html {
  color = pencil(at)
  letter = text(x + 13, y + 18, "bold middle", household.initial())
  "<rect x='{x}' y='{y}' width='26' height='26' rx='3' fill='{color.tint}' stroke='{color.line}' stroke-width='.8'/>\n{letter}"
}

fn roster_entry(x: Int, y: Int, width: Int, at: Size, household: Household) -> Html {
  lines = [
    badge(x, y + 7, at, household),
    text(x + 38, y + 17, "bold", household.surname),
    text(x + 38, y + 33, "italic", household.keepsake.description),
    text(x + width, y + 17, "bold end", "{household.keepsake.blocks} blocks"),
    text(x + width, y + 33, "small quiet end", pencil(at).label),
  ]

  "<g class='household'>\n{Html.join(lines)}<path class='rule' d='M{x} {y + 41} h{width}'/></g>\n"
}

// Lists the households and their gifts in two columns.
fn roster(town: Town) -> Html {
  (gutter, rows) = (44, town.households.size.ceil_div(2))
  width = (page_width - 2 * margin - gutter) / 2
  var svg: Html = ""
  for at, household in town.households {
    (x, y) = (margin + at / rows * (width + gutter), 840 + (5 - rows) * 14 + at % rows * 43)
    svg.add(roster_entry(x, y, width, at, household))
  }

  svg
}

fn order_boxes(count: Size) -> Html {
  var svg = text(center, 1082, "italic quiet middle", "The order of pouring")
  for turn in 0..count {
    x = center - count * 28 + turn * 56 + 28
    svg.add(
      "<rect class='box' x='{x - 21}' y='1092' width='42' height='42' rx='3' fill='none' stroke='#a9a397'/>\n"
    )
    svg.add(text(x, 1150, "small quiet middle", "{turn + 1}"))
  }

  svg
}

// This isn't given the answer, so it can't give it away.
pub fn puzzle_sheet(town: Town, marks: [Mark], grade: Grade, seed: u64) -> Text {
  layout = Layout(town.mould)
  var svg = heading("The bell of {town.name}", grade, seed)
  svg.add(section.spouts(layout, town))
  svg.add(section.empty_blocks(layout))
  svg.add(section.marked_blocks(layout, town, marks))
  for at, line in rules { svg.add(text(center, 754 + at * 20, "middle", line)) }
  hint =
    "Start at the bottom. A gift must cover all its own letters and nobody else’s. {advice(grade)}"
  svg.add(text(center, 819, "italic quiet middle", hint))
  svg.add(roster(town))
  svg.add(order_boxes(town.households.size))
  page.document("{title}, No. {seed}", svg)
}
