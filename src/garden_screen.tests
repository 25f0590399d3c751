import ./card { card_column, gene_column }
import ./gardeners { watch_random_game }
import ./genes { Gene, Trait }
import ./model
import ./pages { drawn, read_rows }
import ./plant { Plant }
import ./players { Player }

test "e eats a plant and s spares one" {
  var player = Player(1)
  expect player.press("").contains("It would make 3 meals.")
  expect player.press("e").contains("15 of 24 needed")
  screen = player.press("s")
  expect screen.contains("15 of 24 needed") and screen.contains("1 spared. 14 still in the ground")
}

test "the spared plants flower at the end of the row" {
  var player = Player(1)
  screen = player.press("eeee" + "s".repeat(12))
  expect screen.contains("the bees are busy") and screen.contains("enough, and 4 will keep")
  expect screen.contains("Alma") and not screen.contains("Agnes")
}

test "a full row of flowers has room for every name" {
  var game = Game.new(1)
  while game.stage() is :choosing(_) { game.decide(:spare) }
  generation = each(0..season_count)
  screen = drawn((edit page) => draw_flowering(edit page, game.current(), generation)).text()
  for at in 0..16 { expect screen.words().has(plant_name(generation, at)) }
}

fn check_header(page: Frame, game: Game) {
  rows = read_rows(page)
  number = game.seasons.size
  row = game.seasons[number - 1].plants
  threat = game.weather[number - 1]
  expect rows[0]
    == "Season {number} of 8: {model.year(threat)} Variety {model.variants(row).size} of 36"

  dead = row.count(plant => plant.fate is :died)
  harm = if threat is some(faced) {
    ailing = row.count(plant => plant.fate is not :died and model.shields(plant, faced) < 2)
    "The {faced.name} killed {dead} and left {ailing} ailing."
  } else {
    "Every seed came up."
  }

  next = if number == 8 { "the library" } else { model.year(game.weather[number]) }
  expect rows[1] == "{harm} Next: {next}"
}

fn check_card(page: Frame, game: Game, at: Size) {
  row = game.current().plants
  plant = row[at]
  rows = read_rows(page, card_column)
  expect rows[3] == model.introduction(row, game.seasons.size - 1, at)

  health = model.health(plant)
  expect rows[4] == "{health}. It would make {model.meals(plant).with_noun("meal", "meals")}."
  expect read_rows(page, card_column, gene_column)[6..15] == Trait.all.flat_map(wanted => {
    points = model.points(plant, wanted)
    mean = model.mean(model.total(row, wanted))
    lines: List<Text> = ["{wanted.title} {points}", model.bar(points, 14), "average {mean}"]
    lines
  })
}

// The warning is only for the variants that the gardener can see in every plant.
fn check_warning(page: Frame, season: Season, at: Size) {
  others = List
    .filled_by(16, other => other)
    .filter(other => other != at and season.plants[other].fate is :spared | :waiting)
    .map(other => season.plants[other])
  var last_of = List<Text>()
  for gene in Gene.all {
    if model.is_hidden(gene) and season.threat.map(threat => model.hidden_gene(threat)) != gene {
      continue
    }

    for rank in model.ranks(season.plants[at], gene) {
      if model.copies(others, gene, rank) == 0 { last_of.push_unique(gene.variant_names[rank]) }
    }
  }

  line = read_rows(page, card_column)[16]
  if last_of.is_empty() {
    expect not line.contains("!")
  } else {
    names = if last_of.size > 2 { "{last_of.size} variants" } else { last_of.join(" and ") }
    expect line == "! Eat it and you lose {names} for good."
  }
}

fn check_flowers(page: Frame, row: [Plant], generation: Size) {
  screen = page.text()
  expect screen.contains("in flower") == (row.count(plant => plant.fate is :spared) >= 2)
  for at, plant in row {
    expect screen.words().has(plant_name(generation, at)) == (plant.fate is :spared)
  }
}

fn check_row(page: Frame, row: [Plant]) {
  up = row.find_where(plant => plant.fate is :waiting)
  expect read_rows(page)[18]
    == List
      .filled_by(16, at => match row[at].fate {
        :waiting => if up == at { `\|/` } else { "," }
        :eaten => "╰─╯"
        :spared => "╰┼╯"
        :died => "x"
      })
      .join(" ")
}

fn check_household(page: Frame, game: Game) {
  rows = read_rows(page)
  food = model.food(game.seasons)
  was_hungry = List
    .filled_by(game.seasons.size - 1, at => model.food(game.seasons[..at + 1]))
    .any(earlier => earlier < 24)
  tally = if food >= 24 {
    "enough, and {min(food - 24, 12)} will keep"
  } else {
    "{food} of 24 needed{if was_hungry { " Last chance!" } else { "" }}"
  }

  expect rows[20] == "Meals {model.bar(food, 24)}│{model.bar(food - 24, 12)} {tally}"

  row = game.current().plants
  spared = row.count(plant => plant.fate is :spared)
  waiting = row.filter(plant => plant.fate is :waiting)
  worth = waiting.sum(plant => model.meals(plant)).with_noun("meal", "meals")
  expect rows[21] == "Flowers {spared} spared. {waiting.size} still in the ground, worth {worth}."
}

fn check_garden(game: Game) {
  page = drawn((edit blank) => draw(edit blank, game, Lens()))
  check_header(page, game)
  if game.stage() is :choosing(at) {
    check_card(page, game, at)
    check_warning(page, game.current(), at)
  } else {
    check_flowers(page, game.current().plants, game.seasons.size - 1)
  }

  check_row(page, game.current().plants)
  check_household(page, game)
}

test "the garden matches the game after every move" (number: u16) {
  set_time_limit(120s)
  _ = watch_random_game(number, game => if game.stage() is :choosing(_) | :harvested {
    check_garden(game)
  })
}

test "the garden matches a game with a hungry household and an inbred strain" {
  var game = Game.new(each(1..=4))
  while game.stage() is :choosing(_) | :harvested {
    check_garden(game)
    if game.stage() is :harvested {
      game.end_season()
    } else {
      is_spared = game.seasons.size == 1 or game.current().count(:spared) < 2
      game.decide(if is_spared { :spare } else { :eat })
    }
  }

  expect game.seasons[0].is_hungry() and game.current().plants.any(plant => model.is_inbred(plant))
}

test "the garden matches a game in which every plant is eaten" {
  var game = Game.new(each(1..=4))
  while game.stage() is :choosing(_) {
    game.decide(:eat)
    check_garden(game)
  }
}
