// Draws a household wherever one is listed: on a sheet, in a hint or in the worked example.
import markup
import ./icons
import ./page { pencil, text }
import ./town { Household }

// A household's letter on a square of its color.
pub fn badge(x: Int, y: Int, at: Size, household: Household) -> Html {
  color = pencil(at)
  letter = text(x + 13, y + 18, "bold middle", household.initial())
  "<rect x='{x}' y='{y}' width='26' height='26' rx='3' fill='{color.tint}' stroke='{color.line}' stroke-width='.8'/>\n{letter}"
}

// A household's badge and surname, with its keepsake, that one's worth, and its pencil.
pub fn entry(x: Int, y: Int, width: Int, at: Size, household: Household) -> Html {
  lines = [
    badge(x, y + 7, at, household),
    icons.icon(household.keepsake, x + 36, y + 5, 1.2),
    text(x + 76, y + 17, "bold", household.surname),
    text(x + 76, y + 33, "italic", household.keepsake.description),
    text(x + width, y + 17, "bold end", "{household.keepsake.blocks} blocks"),
    text(x + width, y + 33, "small quiet end", pencil(at).label),
  ]

  "<g class='household'>\n{Html.join(lines)}<path class='rule' d='M{x} {y + 41} h{width}'/></g>\n"
}
