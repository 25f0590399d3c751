import ./gardeners { pantry_first, watch_crossing_game, watch_random_game }
import ./genes { Gene }
import ./model
import ./pages { drawn, read_rows, squeezed }
import ./plant { Parents }
import ./players { Player, with_the_four }

const readme: Str = embed "../README.md"

// The report is the only block that README.md indents.
test "the first season in README.md ends with the report that it shows" {
  var player = with_the_four()
  report = read_rows(player.frame_after("\r"), text_column)[3..21]
  shown = readme.lines().filter(line => line.starts_with("    "))
  expect squeezed(report.join(" ")) == squeezed(shown.join(" "))
}

test "winter reports the meals, the parents and the weather to come" {
  var player = Player(1)
  screen = player.press("sss" + "e".repeat(13) + "\r")
  expect screen.contains("was fed, with 12 meals left")
  expect screen.contains("The bees crossed Ada, Abe and Agnes.")
  expect screen.contains("expect a fair year")
}

test "winter warns of hunger" {
  var player = Player(1)
  expect player.press("s".repeat(16) + "\r").contains("went hungry, 12 meals short")
}

test "the last winter has no next time to warn of, and no spring to go on to" {
  var player = Player(1)
  row = "ss" + "e".repeat(14) + "\r"
  screen = player.press("e".repeat(14) + "ss\r" + ("\r" + row).repeat(7))
  expect screen.contains("went hungry, 6 meals short.") and screen.contains("due back")
  expect not screen.contains(each("Next time", "spring"))
}

test "a winter looks ahead to another season just when Enter leads to one" (number: u16) {
  set_time_limit(120s)

  // The household is left to go hungry in this season, or with 9 in none.
  lean_season = each(1, 7, 8, 9)
  var player = Player(number)
  while player.app.screen is not :verdict {
    edit game = player.app.game
    is_lean = game.seasons.size == lean_season
    while game.stage() is :choosing(at) {
      game.decide(if is_lean { :spare } else { pantry_first(game, at) })
    }

    is_hungry = model.food(game.seasons) < 24
    winter = squeezed(player.press("\r"))
    if player.app.screen is :verdict { return }
    goes_on = player.press("\r").contains("still in the ground")
    expect winter.contains("spring") == goes_on and winter.contains("almanac") == goes_on
    expect winter.contains("eat the seed") == (goes_on and is_hungry)
    expect winter.contains("due back") == not goes_on
  }
}

fn check_report(game: Game) {
  number = game.seasons.size - 1
  (ended, sown) = (game.seasons[number - 1].plants, game.seasons[number].plants)
  page = drawn((edit blank) => draw(edit blank, game))
  expect read_rows(page)[0] == "The winter after season {number} Packet {game.packet_number}"

  rows = read_rows(page, text_column)
  spare = model.food(game.seasons[..number]) - 24
  expect squeezed(rows[3..6].join(" "))
    == if spare < 0 {
      "The household went hungry, {(-spare).with_noun("meal", "meals")} short."
        + if number < 8 { " Next time, they'll eat the seed." } else { "" }
    } else {
      "The household was fed, with {min(spare, 12).with_noun("meal", "meals")} left in the pantry."
    }

  crosses = game.seasons[number - 1].crosses
  names = List.filled_by(16, at => plant_name(number - 1, at))
  expect squeezed(read_rows(page, 0, text_column)[16..].join(" "))
    == (if crosses.is_empty() { "" } else { "You crossed " })
      + crosses.map(pair => "{names[pair.mother]} with {names[pair.father]}").join(" ")

  // A hand cross accounts for two of a plant's children, and any others are the bees' work.
  parents = List.filled_by(16, at => at).filter(at => {
    children = sown.count(plant => model.parents(plant).has(at))
    by_hand = 2 * crosses.count(pair => pair.mother == at or pair.father == at)
    ended[at].fate is :spared and (by_hand == 0 or children > by_hand)
  })

  expect squeezed(rows[6..10].join(" "))
    == "The bees crossed {listed(parents.map(at => plant_name(number - 1, at)))}."

  for wanted in Trait.all {
    (before, after) = (model.total(ended, wanted), model.total(sown, wanted))
    bar = model.bar((after + 8) / 16, 14)
    expect rows[10 + Int(wanted)]
      == "{wanted.title} {bar} {model.mean(after)} {model.signed_mean(after - before)}"
  }

  expect rows[14] == "Variety {model.variants(sown).size} of 36, and the library wants 20."
  losses = expected_losses(model.variants(ended).difference(model.variants(sown)))
  expect squeezed(rows[15..20].join(" ")) == losses

  // No other line names a variant.
  screen = page.text()
  for variant in all_variants {
    expect screen.count(variant.title()) == losses.count(variant.title())
  }

  expect rows[20] == match game.weather.get(number) {
    none => "The packet is due back at the library."
    some(threat) => "The almanac says to expect {model.year(threat)}."
  }
}

fn expected_losses(lost: Set<Text>) -> Text {
  if lost.is_empty() { return "No variant died out this year." }
  var names = Gene.all
    .filter(gene => not model.is_hidden(gene))
    .flat_map(gene => gene.variant_names.map(name => "{name}"))
    .filter(name => lost.has(name))
  hidden = lost.size - names.size
  if hidden > 0 {
    names.push("{hidden} hidden variant{if hidden > 1 { "s" } else { "" }}")
  }

  "Gone for good: {listed(names)}."
}

test "every winter's report matches the season that ended and the seed that it left" (number: u16) {
  var winters = 0
  _ = watch_random_game(number, game => if game.seasons.size - 1 > winters {
    winters += 1
    check_report(game)
  })

  expect winters > 0
}

test "the winter report matches a season that spared as few plants as can be, or as many" (
  number: u16,
) {
  var game = Game.new(number)
  spared = each(2, 12, 16)
  while game.stage() is :choosing(at) {
    game.decide(if at < spared { :spare } else { :eat })
  }

  game.end_season()
  check_report(game)
}

test "the winter report matches a season with hand crosses" (number: u16) {
  _ = watch_crossing_game(number, game => if game.stage() is :choosing(_) | :returned {
    check_report(game)
  })
}

test "the winter report has room for 16 flowers and four crosses" (number: u16) {
  var game = Game.new(number)
  while game.stage() is :choosing(_) { game.decide(:spare) }
  for at in 0..4 {
    expect game.cross(Parents { mother: 15 - at, father: 11 - at }) is none
  }

  game.end_season()
  check_report(game)
}
