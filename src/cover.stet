// Draws a booklet's cover.
import markup
import random
import ./booklet { Booklet }
import ./how_to_play
import ./layout { Layout, mouth }
import ./page { Pencil, center, page_height, page_width, text, title }
import ./pagination { Part, how_to_play_page }
import ./profile
import ./puzzle { Grade }
import ./scene
import ./town { Town, max_households }

// This town only poses for the picture. It has no marks and no order, so it spoils no puzzle.
const posing_seed = 4

// A wave of each pencil's color, from the crown down. Each covers the foot of the one before.
fn strata(layout: Layout) -> Html {
  (top, bottom) = (profile.crown(layout) - 24, mouth + 12)
  var svg: Html = ""
  for at, color in Pencil.all {
    y = top + (bottom - top) * at / Pencil.all.size
    swell = if at % 2 == 0 { 14 } else { -14 }
    wave = "M{layout.left} {y}q{60 + at * 4} {swell} {120 + at * 8} 0{"t130 0".repeat(4)}"
    svg.add(
      "<path d='{wave}V{bottom}H{layout.left}z' fill='{color.tint}' stroke='#fff' stroke-width='2'/>\n"
    )
  }

  bell = profile.smooth(layout)
  """
    <clipPath id="bell"><path d="{bell}"/></clipPath>
    <g clip-path="url(#bell)">{svg}</g>
    <path class="border" d="{bell}"/>

    """
}

fn picture() -> Html {
  var rng = random.new(posing_seed)
  posing = Town.choose(edit rng, max_households)
  layout = Layout(posing.mould)
  parts = [scene.drawing(layout, posing, :cheering), strata(layout)]
  "<g transform='translate(42 118) scale(.9)'>\n{Html.join(parts)}</g>\n"
}

data Entry { name: Text, detail: Text = "", page: Int }

fn entries(book: Booklet) -> List<Entry> {
  var list: List<Entry> = [Entry { name: how_to_play.title, page: how_to_play_page }]
  for grade in Grade.all {
    first = book.puzzles.find_where(each => each.grade == grade) else continue
    count = book.puzzles.count(each => each.grade == grade)
    (from, to) = (book.number(first), book.number(first + count - 1))
    list.push(Entry {
      name: count.with_noun("{grade.name} puzzle", "{grade.name} puzzles"),
      detail: if count == 1 { "No. {from}" } else { "Nos. {from} to {to}" },
      page: book.pagination().places(first).puzzle,
    })
  }

  list + Part.all.map(part => Entry { name: part.title, page: book.pagination().divider(part) })
}

fn contents(book: Booklet) -> Html {
  (left, right) = (center - 270, center + 270)
  list = entries(book)
  top = 936 - list.size * 16
  var svg = text(center, top - 12, "large italic middle", "Contents")
  for at, entry in list {
    y = top + 22 + at * 32
    var line = text(left, y, "large", entry.name)
    if not entry.detail.is_empty() { line.add(text(left + 166, y, "small quiet", entry.detail)) }
    line.add(text(right, y, "large end", "{entry.page}"))
    svg.add("<g class='entry'>\n{line}<path class='rule' d='M{left} {y + 10} H{right}'/></g>\n")
  }

  svg
}

// A double line around the page.
fn frame() -> Html {
  """
    <rect class="border" x="36" y="36" width="{page_width - 72}" height="{page_height - 72}"/>
    <rect class="rule" x="42" y="42" width="{page_width - 84}" height="{page_height - 84}"/>

    """
}

fn options(book: Booklet) -> Text {
  var line = "--booklet {book.counts} --seed {book.seed}"
  if book.left_out is some(unwanted) { line.add(" --without {unwanted.name}") }
  line
}

pub fn drawing(book: Booklet) -> Html {
  puzzles = book.puzzles.size.with_noun("logic puzzle", "logic puzzles")
  Html.join([
    picture(),
    frame(),
    text(center, 146, "display middle", title),
    text(
      center,
      186,
      "large italic quiet middle",
      "A town melts its keepsakes into a bell · {puzzles}",
    ),
    contents(book),
    text(center, 1090, "italic quiet middle", "These options make this booklet again"),
    text(center, 1116, "command middle", options(book)),
  ])
}
