// A little drawing of each keepsake, 24 units square and standing on its bottom edge.
import markup
import ./keepsakes { Keepsake }

table outline(keepsake: Keepsake) -> Str {
  :key         => "M7 6a5 5 0 1 1 10 0a5 5 0 1 1 -10 0M10 6a2 2 0 1 0 4 0a2 2 0 1 0 -4 0M11 11v13h2v-1h4v-2h-2v-2h2v-2h-4v-6z"
  :horseshoe   => "M4 5h5v2c-4 7 -2 13 3 13s7 -6 3 -13v-2h5v2h-1c5 10 0 17 -7 17s-12 -7 -7 -17h-1z"
  :knocker     => "M4 16a8 8 0 1 1 16 0a8 8 0 1 1 -16 0M7 16a5 5 0 1 0 10 0a5 5 0 1 0 -10 0M12 1l4 4l-2 6h-4l-2 -6z"
  :cot         => "M3 6v16M21 9v13M3 11h18M7 11v6M10.5 11v6M14 11v6M17.5 11v6M3 17h18v2h-18zM0 21q12 5 24 0q-12 3 -24 0"
  :skates      => "M5 5h7v7q8 1 9 6h-16zM8 18v4M17 18v4M2 22h19q3 0 2 -4q0 6 -2 6h-19zM9 8h3M9 11h3"
  :shears      => "M6 1l8 13l2 4l-6 -5zM18 1l-8 13l-2 4l6 -5zM3 20a3.5 3.5 0 1 1 7 0a3.5 3.5 0 1 1 -7 0M14 20a3.5 3.5 0 1 1 7 0a3.5 3.5 0 1 1 -7 0"
  :kettle      => "M6 24q-3 -12 8 -13q11 1 8 13zM6 20l-5 -9h2l4 4zM8 13c-1 -13 13 -13 12 0c0 -11 -12 -11 -12 0M13 11v-2h2v2"
  :hoop        => "M4 14a10 10 0 1 1 20 0a10 10 0 1 1 -20 0M5.5 14a8.5 8.5 0 1 0 17 0a8.5 8.5 0 1 0 -17 0M0 5l7 14"
  :pan         => "M1 16a8 8 0 1 1 16 0a8 8 0 1 1 -16 0M14 9.5l7 -8l2 2l-7.5 7.5zM6 15q1 3 4 2M8 14l1 1"
  :lantern     => "M7 9h10l-1 13h-8zM5 9l7 -5l7 5zM6 22h12v2h-12zM10 2.5a2 2 0 1 1 4 0a2 2 0 1 1 -4 0M12 13q3 6 0 6t0 -6"
  :weathercock => "M12 14v10M3 19h18M23 19l-4 -2v4zM1 17l2 2l-2 2M8 24h8M3 3q5 -1 7 5q4 1 4 -4l1 -3l3 2l3 2l-3 1q0 8 -6 8t-7 -7l-3 1z"
  :sled        => "M2 14h17v3h-17zM6 17v5M15 17v5M1 22h17q6 -1 4 -9l-2 -1q4 12 -2 12h-17z"
  :anvil       => "M0 10h7v-1h17v4q-7 1 -7 5l4 4v2h-14v-2l4 -4q0 -3 -3 -3q-6 -1 -8 -5z"
  :pot         => "M4 10h16q5 12 -8 12t-8 -12zM3 8h18v2h-18zM7 21l-1 3M17 21l1 3M9 6q-2 -2 0 -4M15 6q-2 -2 0 -4"
  :helmet      => "M4 20c0 -16 16 -16 16 0zM0 20h24q-12 7 -24 0zM11 8l1 -5l1 5zM12 8v12"
  :bathtub     => "M2 13h20q0 9 -6 9h-8q-6 0 -6 -9zM0 11h24v2h-24zM6 21.5l-2 2.5M18 21.5l2 2.5M19 11v-6l-3 -1v3v-3l3 1"
  :wheel       => "M1 13a11 11 0 1 1 22 0a11 11 0 1 1 -22 0M3.5 13a8.5 8.5 0 1 0 17 0a8.5 8.5 0 1 0 -17 0M12 4.5v17M3.5 13h17M6 7l12 12M18 7l-12 12"
  :gate        => "M2 5h2v19h-2zM20 5h2v19h-2zM4 10h16M4 21h16M8 5v18M12 2v21M16 5v18M4 21l16 -11"
  :plow        => "M1 5l9 14M5 4l7 12M7 13l16 -1M10 16q5 -1 6 3l6 5h-13zM19 12v5"
  :pump        => "M9 7h6v15h-6zM7 22h10v2h-10zM9 10h-4l-2 2v3h2v-2h4zM9 7l3 -4l3 4zM12 3l7 2l4 12l-4 -12"
  :bench       => "M3 8h18v3h-18zM3 12.5h18v2h-18zM1 17h22v2h-22zM5 14.5v2.5M19 14.5v2.5M4 19l-1 5M20 19l1 5"
  :stove       => "M3 10h18v11h-18zM1 8h22v2h-22zM15 0h4v8h-4zM6 13h8v5h-8zM17 14h1M17 17h1M5 21l-1 3M19 21l1 3"
  :anchor      => "M11 6h2v15q5 0 7 -4l-2 -1l5 -3q0 10 -11 11q-11 -1 -11 -11l5 3l-2 1q2 4 7 4zM7 9h10M9.5 3.5a2.5 2.5 0 1 1 5 0a2.5 2.5 0 1 1 -5 0"
  :bedstead    => "M0 5h2v19h-2zM22 11h2v13h-2zM2 16h20v4h-20zM3 16q0 -4 4 -3q2 1 2 3z"
  :trowel      => "M0 24l5 -13l8 8zM8 16l4 -4v-2l2 -1M13 8l7 -7l3 3l-7 7z"
  :flatiron    => "M1 22q4 -9 13 -9h8v9zM1 22h22v2h-22zM10 13.6l1 -5.6M20 13v-5M9 5h13v3h-13z"
  :candlestick => "M10 7h4v9h-4zM7 16h10l-4 3v2l5 3h-12l5 -3v-2zM12 0q4 6 0 6t0 -6M12 6v1"
  :scales      => "M11 2h2v20h-2zM7 22h10v2h-10zM4 7l16 -3M0 16l4 -9l4 9M4 7v9M0 16h8q-4 5 -8 0M16 13l4 -9l4 9M20 4v9M16 13h8q-4 5 -8 0"
  :birdcage    => "M4 22v-9q0 -8 8 -8t8 8v9zM3 22h18v2h-18zM12 2v20M8 22v-9q0 -6 4 -8q4 2 4 8v9M4 13h16M12 2q0 -3 3 -1"
  :mailbox     => "M2 15v-5q0 -4 4 -4h12q4 0 4 4v5zM6 6q4 0 4 4v5M11 15h3v9h-3zM16 11v-10h5v3h-5"
  :signpost    => "M11 0h2v2h-2zM11 8h2v2h-2zM11 15h2v9h-2zM7 2h13l3 3l-3 3h-13zM17 10h-13l-3 2.5l3 2.5h13zM8 24h8"
  :sundial     => "M2 9h20v3h-20zM7 9l10 -8l-2 8zM9 12h6q-2 5 1 10h-8q3 -5 1 -10zM6 22h12v2h-12z"
  :fountain    => "M1 19h22l-2 5h-18zM11 14h2v5h-2zM6 11h12q-1 3 -6 3t-6 -3zM12 11v-10M12 7q-3 -8 -7 0q3.5 -7 7 0q3 -8 7 0q-3.5 -7 -7 0M4 12l-1 4M20 12l1 4"
  :strongbox   => "M1 14q0 -7 5 -7h12q5 0 5 7zM1 14h22v10h-22zM6 7v17M18 7v17M10 12h4v6h-4zM12 14.5v2"
}

// Draws a keepsake with its top left corner here.
pub fn icon(keepsake: Keepsake, x: Int, y: Int, scale: F64) -> Html {
  "<path class='icon' transform='translate({x} {y}) scale({scale.to_fixed(2)})' d='{outline(keepsake)}'/>\n"
}
