// Stacks up the picture that both sheets and the cover share, from the back to the front.
import markup
import ./card
import ./figures { Mood }
import ./layout { Layout }
import ./section
import ./town { Town }

// The town around its mould, with nothing drawn in the blocks yet. The people cheer once the bell
// is hung.
pub fn drawing(layout: Layout, town: Town, mood: Mood) -> Html {
  var svg = card.setting()
  if mood is :cheering { svg.add(card.hung_bell) }
  svg.add(card.mould(layout))
  svg.add(section.spouts(layout, town))
  svg.add(figures.at_spouts(layout, town, mood))
  svg
}
