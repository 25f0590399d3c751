// The page that opens the game, and that ? brings back.
import extra/tui { Frame }
import ./breeding { max_crosses, packet_size, seeds_per_cross }
import ./game { season_count }
import ./genes { all_variants }
import ./paint { blossom, muted, run }
import ./season { meals_needed, pantry_size }
import ./verdict { min_shielded, min_variety }

const text_column = 10
const text_width = 69

const sections: List<(Text, Text)> = [
  (
    "Borrow",
    "The seed library has lent you {packet_size} beet seeds, and wants a healthy strain back in"
      + " {season_count} seasons. Make it a better one if you can.",
  ),
  (
    "Eat",
    "The household needs {meals_needed} meals a season, and {pantry_size} more will keep. It puts up"
      + " with one hungry winter. In a second, it eats the seed.",
  ),
  (
    "Spare",
    "Plants come up one at a time, the earliest first. Those that you spare cross, and each seed"
      + " gets one copy of every gene from each of two parents. A variant that dies out never"
      + " returns.",
  ),
  (
    "Cross",
    "Once the row is decided, h lets you make up to {max_crosses} crosses by hand. Space picks the"
      + " mother and then the father, and u takes one back. Each sets {seeds_per_cross} seeds. The"
      + " bees set the rest, and need one for each spared plant that you leave out. Crossing only"
      + " the best drains variety.",
  ),
  ("Trace", "f opens the family chart, from the garden or the crossing page."),
  (
    "Endure",
    "Hidden genes shield a plant from drought, rust and mildew. It thrives with ◆◆, ails with ◆, and"
      + " may die with none. Bad years reveal those genes, and so does your lens. Beware a plant"
      + " that's better than its visible genes: it has traded a shield for that. Ailing and inbred"
      + " plants make half the meals.",
  ),
  (
    "Return",
    "A healthy strain still has {min_variety} of its {all_variants.size} variants, and"
      + " {min_shielded} seeds with a shield from each threat. Spare only the best, and you'll lose"
      + " both.",
  ),
]

pub fn draw(edit page: Frame, packet_number: Int) {
  paint.heading(edit page, "Save Seed or Eat It", "Packet {packet_number}")
  page.put(1, 1, "Each plant is either dinner or a parent.", muted)
  paint.rule(edit page, 2)

  // There's no room for blank lines between the sections.
  var row = 3
  for (title, text) in sections {
    page.put(1, row, title, blossom)
    paint.paragraph(edit page, text_column, row, text_width, [run(text)])
    row += tui.wrap([run(text)], text_width).size
  }
}
