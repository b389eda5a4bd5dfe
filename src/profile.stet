// The smooth outline of the bell, drawn around its stepped blocks.
import ./layout { Layout, mouth }
import ./page { center }

// How far the outline stays from the corners of the blocks.
const clearance = 6

// The height of the top of the dome.
pub fn crown(layout: Layout) -> Int { layout.row_top(layout.mould.rows() - 1) - 22 }

// Just outside the top left corner of a row.
fn corner(layout: Layout, row: Size) -> (Int, Int) {
  (layout.column_left(layout.mould.first_column(row)) - clearance, layout.row_top(row) - clearance)
}

// The left half is three curves: the lip, the flare and the shoulder. The flare is pulled towards
// the last step below the waist, and so stays outside all the steps.
pub fn smooth(layout: Layout) -> Text {
  (lip_x, lip_y) = corner(layout, 0)
  (step_x, step_y) = corner(layout, layout.mould.waist_start - 1)
  (waist_x, waist_y) = corner(layout, layout.mould.waist_end - 1)
  (toe, top) = (lip_x - layout.cell / 2 - 6, crown(layout))
  rise = (waist_y - top) * 3 / 4
  left: List<(Int, Int)> = [
    (toe, mouth + clearance),
    (toe, lip_y + layout.cell * 2 / 3),
    (lip_x, lip_y),
    (step_x, step_y),
    (waist_x, waist_y),
    (waist_x + rise * (waist_x - step_x) / (step_y - waist_y), waist_y - rise),
    ((waist_x + center) / 2, top),
  ]

  right = left.reversed().map(((x, y)) => (2 * center - x, y))
  points = left + [(center, top)] + right

  // Each point comes after its command, if it starts one.
  commands = ["M", "Q", " ", "Q", " ", "C", " ", " ", "C", " ", " ", "Q", " ", "Q", " "]
  var path = ""
  for at, (x, y) in points { path.add("{commands[at]}{x} {y}") }
  path + "z"
}

// The outline of the blocks themselves.
pub fn stepped(layout: Layout) -> Text {
  var path = "M{layout.column_left(0)} {mouth}"
  for column in 0..layout.mould.columns() { path.add("V{layout.column_top(column)}h{layout.cell}") }

  path + "V{mouth}z"
}
