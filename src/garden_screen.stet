// The main screen: the plant that's up, the row that it stands in and the household's food.
import extra/tui { Frame, Style }
import ./breeding { min_parents }
import ./card
import ./game { Game, season_count, season_number }
import ./genes { Threat, Variant, all_variants }
import ./paint { bad, bar, blossom, caution, good, muted, plain, run, soil, strong }
import ./plant { Fate }
import ./season { Season, meals_needed, pantry_size }
import ./sight { Lens, is_honest_sign, is_revealed_in_plant_spec, known_shields }
import ./verdict { variety }
import ./words { effect, plant_name, weather_name }

const plot_width = 5

// The plant that's up has this variant, and the weather or the lens has revealed it.
spec fn may_show(variant: Variant, season: Season, lens: Lens) -> Bool {
  season.next_up() is some(at)
    and season.plants[at].seed.genome.carries(variant)
    and is_revealed_in_plant_spec(variant.gene, season.threat, at, lens)
}

pub fn draw(edit page: Frame, game: Game, lens: Lens) {
  // The garden never names a variant that's still hidden, or says what it gives.
  claim before Variant.title(variant) { may_show(variant, game.current(), lens) }
  claim before effect(variant) { may_show(variant, game.current(), lens) }

  // A variant looks safe just when the gardener has seen it on another spared plant.
  claim before card.draw_variant(variant: variant, sign: sign) {
    game.stage() is :choosing(up) and is_honest_sign(sign, variant, game.current(), up, lens)
  }

  draw_header(edit page, game)
  draw_row(edit page, game.current())
  if game.stage() is :choosing(at) {
    card.draw(edit page, game, at, lens)
  } else {
    draw_flowering(edit page, game.current(), game.generation())
  }

  draw_household(edit page, game)
  draw_shields(edit page, game.current(), lens)
}

fn draw_header(edit page: Frame, game: Game) {
  season = game.current()
  paint.heading(
    edit page,
    "Season {season_number(game.generation())} of {season_count}: {weather_name(season.threat)}",
    "Variety {variety(season)} of {all_variants.size}",
  )

  if season.threat is some(threat) {
    dead = season.count(:died)
    ailing = season.plants.count(plant => plant.is_ailing) - dead
    page.put(1, 1, "The {threat.name} killed {dead} and left {ailing} ailing.", bad)
  } else {
    page.put(1, 1, "Every seed came up.", good)
  }

  next_weather = game.weather.get(game.generation() + 1)
  forecast = if next_weather is some(threat) { weather_name(threat) } else { "the library" }
  paint.put_right(edit page, paint.page_columns - 1, 1, "Next: {forecast}", plain)
  paint.rule(edit page, 2)
}

// The top and the bottom of a plot.
table sprite(fate: Fate) -> (Str, Str, Style) {
  :waiting => ("   ", " , ", good)
  :eaten   => ("   ", "╰─╯", soil)
  :spared  => ("✿✿✿", "╰┼╯", good)
  :died    => ("   ", " x ", bad)
}

fn draw_row(edit page: Frame, season: Season) {
  page.put(0, 19, "▀".repeat(paint.page_columns), soil)
  for at, plant in season.plants {
    column = 1 + plot_width * at
    if season.next_up() == at {
      page.put(column + 1, 17, "▼", strong)
      page.put(column, 18, `\|/`, Style { ..good, bold: true })
    } else {
      (top, bottom, style) = sprite(plant.fate)
      page.put(column, 17, top, blossom)
      page.put(column, 18, bottom, style)
    }
  }
}

// Once the row is decided, the spared plants send up their stalks. Neighbors differ in height, so
// that their names don't collide.
fn draw_flowering(edit page: Frame, season: Season, generation: Size) {
  news = if season.count(:spared) < min_parents {
    "There aren't two plants to cross."
  } else {
    "The plants that you spared are in flower, and the bees are busy."
  }

  page.put((paint.page_columns - news.size) / 2, 4, news, strong)
  for at, plant in season.plants {
    if plant.fate is not :spared { continue }
    column = 1 + plot_width * at
    top = 8 + 4 * (at % 2)
    name = plant_name(generation, at)
    page.put(column + 1 - name.size / 2, top - 1, name, plain)
    for row, flowers in [" ✿ ", "✿✿✿", "✿✿✿"] { page.put(column, top + row, flowers, blossom) }
    for row in top + 3..18 {
      page.put(column, row, if row % 3 == 1 { "╰┼╯" } else { " │ " }, good)
    }
  }
}

fn draw_household(edit page: Frame, game: Game) {
  season = game.current()
  food = season.food()
  tally = if season.is_hungry() {
    "{food} of {meals_needed} needed"
  } else {
    "enough, and {season.leftovers()} will keep"
  }

  page.put_row(
    1,
    20,
    [run("Meals   ", strong)]
      + bar(food, meals_needed, if season.is_hungry() { caution } else { good })
      + [run("│", muted)]
      + bar(season.leftovers(), pantry_size, good)
      + [run(" {tally}")],
  )
  if game.is_last_chance() and season.is_hungry() {
    paint.put_right(edit page, paint.page_columns - 1, 20, "Last chance!", bad)
  }

  page.put_row(1, 21, [
    run("Flowers ", strong),
    run("{season.count(:spared)} spared. "),
    run("{season.count(:waiting)} still in the ground, "),
    run("worth {season.meals_in_the_ground().with_noun("meal", "meals")}."),
  ])
}

fn draw_shields(edit page: Frame, season: Season, lens: Lens) {
  counts = Threat.all.map(threat => "{threat.name} {known_shields(threat, season, lens)}")
  page.put_row(1, 22, [run("Shields ", strong), run("seen on spared plants: {counts.join(", ")}.")])
}
