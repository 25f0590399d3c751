// The report between two seasons: how the household ate, and what the new seed has gained and lost.
import extra/tui { Frame, Run, Style }
import ./breeding { packet_size }
import ./game { Game, season_number }
import ./genes { Trait, Variant, all_variants, max_score }
import ./history { lost_between }
import ./paint { bad, bar, caution, good, muted, plain, run, soil, strong }
import ./season { Season, meals_needed }
import ./verdict { min_variety, total_score, variety }
import ./words { average, change_in_average, cross_name, listed, plant_name, weather_name }

const text_column = 24
const text_width = 55

const envelope: [Str] = [
  "┌────────────────┐",
  `│\              /│`,
  `│ \____________/ │`,
  "│                │",
  "│   BEET  SEED   │",
  "│                │",
  "│                │",
  "│   •  •  •  •   │",
  "│   •  •  •  •   │",
  "│   •  •  •  •   │",
  "│   •  •  •  •   │",
  "│                │",
  "└────────────────┘",
]

// The game's latest season has just been sown, from the seed of the one before it.
pub fn draw(edit page: Frame, game: Game) {
  // The report never names a hidden variant.
  claim before Variant.title(variant) { variant.gene is not :leaves | :roots | :crown }

  ended_generation = game.generation() - 1
  ended_number = season_number(ended_generation)
  (ended, sown) = (game.seasons[ended_generation], game.current())
  paint.heading(edit page, "The winter after season {ended_number}", "Packet {game.packet_number}")
  paint.rule(edit page, 1)
  for row, line in envelope { page.put(2, 3 + row, line, soil) }
  page.put(6, 8, "harvest  {ended_number}", muted)
  draw_hand_crosses(edit page, ended, ended_generation)

  is_last = game.stage() is :returned
  paint.paragraph(edit page, text_column, 3, text_width, [household_news(ended, is_last)])
  paint.paragraph(edit page, text_column, 6, text_width, [run(bees_news(sown, ended_generation))])
  for wanted in Trait.all { draw_trait(edit page, 10 + Int(wanted), wanted, ended, sown) }

  left = variety(sown)
  page.put_row(text_column, 14, [
    run("Variety    ", strong),
    run("{left} of {all_variants.size}", if left < min_variety { bad } else { plain }),
    run(", and the library wants {min_variety}.", muted),
  ])
  paint.paragraph(edit page, text_column, 15, text_width, [loss_news(lost_between(ended, sown))])
  page.put(text_column, 20, forecast(game), strong)
}

fn household_news(ended: Season, is_last_winter: Bool) -> Run {
  if ended.is_hungry() {
    short = (meals_needed - ended.food()).with_noun("meal", "meals")
    warning = if is_last_winter { "" } else { " Next time, they'll eat the seed." }
    return run("The household went hungry, {short} short.{warning}", bad)
  }

  left = ended.leftovers().with_noun("meal", "meals")
  run("The household was fed, with {left} left in the pantry.", good)
}

fn draw_hand_crosses(edit page: Frame, ended: Season, generation: Size) {
  if ended.crosses.is_empty() { return }
  page.put(2, 17, "You crossed", strong)
  for at, cross in ended.crosses { page.put(2, 18 + at, cross_name(generation, cross), plain) }
}

// A plant that was crossed by hand may be a parent of none of the bees' seeds.
fn bees_news(sown: Season, ended_generation: Size) -> Text {
  var parents = Set<Size>()
  for plant in sown.plants {
    if plant.seed.parents is some(pair) and not plant.seed.is_hand_crossed {
      parents.extend([pair.mother, pair.father])
    }
  }

  "The bees crossed {listed(parents.keys().sorted().map(at => plant_name(ended_generation, at)))}."
}

fn draw_trait(edit page: Frame, row: Int, wanted: Trait, ended: Season, sown: Season) {
  style = paint.trait_style(wanted)
  total = total_score(sown, wanted)
  change = total - total_score(ended, wanted)
  page.put(text_column, row, wanted.title, Style { ..style, bold: true })
  page.put_row(
    text_column + 11,
    row,
    bar((total + packet_size / 2) / packet_size, max_score, style),
  )
  paint.put_right(edit page, text_column + 31, row, average(total), plain)
  page.put(text_column + 33, row, change_in_average(change), paint.change_style(change))
}

// Hidden variants aren't named until the game is over.
fn loss_news(lost: [Variant]) -> Run {
  if lost.is_empty() { return run("No variant died out this year.", good) }
  var names = lost.filter(variant => not variant.gene.is_hidden()).map(seen => "{seen.title()}")
  hidden = lost.size - names.size
  if hidden > 0 {
    names.push(hidden.with_noun("hidden variant", "hidden variants"))
  }

  run("Gone for good: {listed(names)}.", caution)
}

fn forecast(game: Game) -> Text {
  if game.stage() is :returned { return "The packet is due back at the library." }
  "The almanac says to expect {weather_name(game.current().threat)}."
}
