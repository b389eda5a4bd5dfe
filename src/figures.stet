// The tiny card people at the spouts.
import markup
import ./icons
import ./layout { Layout }
import ./page { pencil }
import ./town { Town }

// Each is drawn standing at 0, 0, with its shoulders 21 units up. Only `coat` takes a color.
table Figure | legs: Str                                | coat: Str                                    | hat: Str {
  brimmed    | "M-3 -11h6v11h-2.4l-.6 -8l-.6 8h-2.4z"   | "M-4 -21q4 -3 8 0l1 12h-10z"                 | "M-5.5 -28h11v-1h-2.5v-4h-6v4h-2.5z"
  skirted    | "M-2.5 -4h1.8v4h-1.8zM.7 -4h1.8v4h-1.8z" | "M-3.5 -21q3.5 -3 7 0l-.5 6l3 12h-12l3 -12z" | "M-5.5 -29.5a2 2 0 1 1 4 0a2 2 0 1 1 -4 0"
  capped     | "M-3.5 -13h7v13h-2.6l-.9 -9l-.9 9h-2.6z" | "M-4.5 -21q4.5 -3 9 0l-.5 9h-8z"             | "M-3.5 -28q1 -4 6 -2l3.5 2z"
  cloaked    | "M-2.5 -4h1.8v4h-1.8zM.7 -4h1.8v4h-1.8z" | "M-3 -22h6q3 9 3 19h-12q0 -10 3 -19z"        | "M2 -29.5q-7 -3 -6.5 7l3 -1q-1 -4 3.5 -6z"
}

// People wait with a hand on their keepsake, and wave once it's gone into the bell.
pub table Mood | arms: Str {
  waiting      | "M-3.5 -20l-2.5 8M3.5 -20l5 6"
  cheering     | "M-3.5 -20l-5 -8M3.5 -20l5 -8"
}

fn person(figure: Figure, mood: Mood, x: Int, y: Int, color: Str) -> Html {
  """
    <g transform="translate({x} {y}) scale(1.15)">
    <path class="shadow" d="M-4 1h8l16 -9h-7z" filter="url(#close)"/>
    <path class="arms" d="{mood.arms}"/>
    <path class="figure" d="{figure.legs}"/>
    <path class="coat" d="{figure.coat}" fill="{color}"/>
    <circle class="figure" cy="-26" r="3.4"/>
    <path class="figure" d="{figure.hat}"/>
    </g>

    """
}

// The top of each spout, and the person who stands behind it.
pub fn at_spouts(layout: Layout, town: Town, mood: Mood) -> Html {
  var svg: Html = ""
  for at, household in town.households {
    (x, y, color) = (layout.column_middle(household.spout), layout.top, pencil(at))
    svg.add("<path d='M{x - 15} {y} c5 -9 37 -9 30 0z' fill='{color.line}' fill-opacity='.6'/>\n")
    figure = Figure.all[(at + household.keepsake.blocks) % Figure.all.size]
    svg.add(person(figure, mood, x - 2, y - 10, color.tint))
    if mood is :waiting { svg.add(icons.icon(household.keepsake, x + 6, y - 27, 0.7)) }
  }

  svg
}
