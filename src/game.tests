import ./gardeners { cross_at_random, pantry_first, play, random_game, watch_crossing_game }
import ./genes { all_variants }
import ./model
import ./players { Player, left, right, up }

test "a packet's number settles the whole game" (number: PacketNumber) {
  expect play(number, pantry_first).seasons == play(number, pantry_first).seasons
}

test "different numbers give different packets" {
  expect Game.new(1).seasons != Game.new(2).seasons
}

test "two fair years come first, and every threat comes later" (number: PacketNumber) {
  weather = Game.new(number).weather
  expect weather[0] is none and weather[1] is none and weather.count(year => year is none) == 4
  expect Threat.all.all(threat => weather.has(threat))
}

test "the packet goes back after eight seasons, each with its forecast weather" {
  game = play(1, pantry_first)
  expect game.stage() == :returned and game.seasons.size == 9
  expect game.seasons[..8].map(season => season.threat) == game.weather
  expect game.current().plants.all(plant => plant.fate is :waiting)
}

test "sparing fewer than two plants ends the strain" {
  spared = each(0, 1)
  game = play(1, (_, at) => if at < spared { :spare } else { :eat })
  expect game.stage() == :failed(:too_few_parents) and game.seasons.size == 1
  expect play(1, (_, at) => if at < 2 { :spare } else { :eat }).seasons.size > 1
}

test "the household eats the seed in its second hungry winter" {
  game = play(1, (_, _) => :spare)
  expect game.stage() == :failed(:seed_eaten) and game.seasons.size == 2
}

test "hungry winters count even if they're years apart" {
  // In this packet's sixth season, rust leaves too few plants to feed anyone.
  game = play(1, (now, at) => if now.seasons.size == 1 { :spare } else { pantry_first(now, at) })
  expect game.seasons.map(season => season.is_hungry()) == [true, false, false, false, false, true]
  expect game.stage() == :failed(:seed_eaten)
}

test "a second hungry winter ends the game even after the eighth season" {
  game = play(1, (now, at) => if now.seasons.size >= 7 { :spare } else { pantry_first(now, at) })
  expect game.stage() == :failed(:seed_eaten) and game.seasons.size == 8
}

test "variety only ever shrinks" (number: PacketNumber) {
  var rng = random.new(number)
  game = play(number, (_, _) => if rng.below(2) == 0 { :eat } else { :spare })
  for variant in all_variants {
    expect game.seasons.map(season => not season.has(variant)).is_sorted()
  }
}

test "a failure is called certain only if it comes, and never comes unannounced" (
  number: PacketNumber,
  appetite: u8,
) {
  var rng = random.new(number), game = Game.new(number), is_announced = false
  while game.stage() is :choosing(_) | :harvested {
    if is_announced { expect game.certain_failure() is not none }
    is_announced = game.certain_failure() is not none
    if game.stage() is :harvested {
      announced = game.certain_failure()
      game.end_season()
      expect announced == if game.stage() is :failed(failure) { some(failure) } else { none }
    } else {
      game.decide(if rng.below(256) < appetite { :eat } else { :spare })
    }
  }
}

test "the first row is the whole borrowed packet, and the pantry starts full" (
  number: PacketNumber,
) {
  first = Game.new(number).seasons[0]
  expect first.pantry == 12 and first.plants.all(plant => plant.seed.parents is none)
  for variant in all_variants {
    expect first.plants.sum(plant => {
      plant.seed.genome.pair(variant.gene).count(held => held == variant)
    }) == 8
  }
}

test "every row, and the packet that goes back, is just the seed that was saved" (number: u16) {
  var game = Game.new(number), luck = random.new(number)
  while game.stage() is :choosing(_) | :harvested {
    while game.stage() is :choosing(at) { game.decide(pantry_first(game, at)) }
    cross_at_random(edit game, edit luck)
    var rng = copy game.rng
    saved = save_seed(game.current().plants, game.current().crosses, edit rng) else return
    game.end_season()
    if game.stage() is :failed(_) { return }
    for seed in saved {
      expect game.current().plants.count(plant => plant.seed == seed)
        == saved.count(other => other == seed)
    }
  }
}

// The same game, but with other shields against this threat. The softest variant is left alone,
// since its point shows in a trait.
fn with_other_shields(game: Game, threat: Threat) -> Game {
  gene = Int(model.hidden_gene(threat))
  var seeds = game.seasons[0].plants.map(plant => plant.seed), rng = random.new(0)
  for edit seed in seeds {
    seed.genome.from_mother[gene] = [0, 2, 3, 1][seed.genome.from_mother[gene]]
    seed.genome.from_father[gene] = [0, 2, 3, 1][seed.genome.from_father[gene]]
  }

  Game { ..game, seasons: [Season.sow(seeds, none, pantry_size, edit rng)] }
}

// This would catch a leak through a count, a color or the picture, as well as through a name.
test "until a threat comes, no screen depends on the shields against it" (number: u16) {
  set_time_limit(120s)
  threat = Threat.all[number % 3]
  var one = Player(number), other = Player(number)
  other.app.game = with_other_shields(one.app.game, threat)
  var frames = (one.frame_after(""), other.frame_after(""))
  while one.app.screen is :winter or one.app.game.current().threat != threat {
    if one.app.screen is :verdict { return }
    expect frames.0.runs() == frames.1.runs()
    if one.app.screen is :garden and one.app.game.can_cross() {
      for step in ["h", " ", right, " ", " ", right, right, " ", left, "\r"] {
        expect one.frame_after(step).runs() == other.frame_after(step).runs()
      }
    }

    if one.app.screen is :garden
        and one.app.question is none
        and one.app.game.stage() is :choosing(4) | :harvested {
      for step in ["f", right, up, "\r", "\r"] {
        expect one.frame_after(step).runs() == other.frame_after(step).runs()
      }
    }

    key = one.next_key(pantry_first)
    frames = (one.frame_after(key), other.frame_after(key))
  }

  // It wasn't the same game twice.
  expect one.app.game.seasons[0] != other.app.game.seasons[0]
}

// Tries every way of deciding on the plants that are left, in a game whose household has already
// gone hungry. Returns whether any of them survives the season, and checks that the game knows.
fn can_survive(game: Game) -> Bool {
  survives = if game.stage() is :harvested {
    game.current().count(:spared) >= 2 and model.food(game.seasons) >= 24
  } else {
    Choice.all.count(choice => {
      var next = copy game
      next.decide(choice)
      can_survive(next)
    }) > 0
  }

  expect survives == (game.certain_failure() is none)
  survives
}

test "a failure is called certain as soon as no choices can avoid it" {
  set_time_limit(120s)

  // After a hungry first winter, two parents a year make weak rows, which bad years then thin.
  // Packets 65, 167, 251 and 258 each have a row that can only just do both of its jobs.
  number = each(List.filled_by(30, at => at) + [65, 167, 251, 258])
  _ = play(number, (game, _) => {
    if game.seasons.size == 1 { return :spare }
    if game.current().count(:waiting) <= 9 { _ = can_survive(game) }
    if game.current().count(:spared) < 2 { :spare } else { :eat }
  })
}

// One number that depends on every plant's genes, parents and fate.
fn fingerprint(game: Game) -> Int {
  var sum = 0
  for plant in game.seasons.flat_map(season => season.plants) {
    genome = plant.seed.genome
    parents = plant.seed.parents.map(couple => 16 * couple.mother + couple.father) else 0
    ranks = List.filled_by(9, gene => 4 * genome.from_mother[gene] + genome.from_father[gene])
    for number in ranks + [parents, Int(plant.fate)] { sum = (sum * 257 + number) % 1_000_000_007 }
  }

  sum
}

// These figures are from before there was crossing by hand. Players pass packet numbers around.
test "with no hand cross, a packet grows as it always has" {
  expect List.filled_by(100, number => fingerprint(random_game(number))).sum() == 48_984_514_036
  expect fingerprint(play(91, pantry_first)) == 62_304_208
  expect fingerprint(play(91, (_, _) => :spare)) == 825_950_422
  expect fingerprint(play(91, (_, at) => if at < 2 { :spare } else { :eat })) == 317_390_830
}

test "each row has two seeds of every hand cross, and a child of every spared plant" (number: u16) {
  seasons = watch_crossing_game(number, game => {
    if game.stage() is :choosing(_) | :returned { expect game.current().crosses.is_empty() }
  }).seasons

  for generation in 1..seasons.size {
    (ended, seeds) = (seasons[generation - 1], seasons[generation].plants.map(plant => plant.seed))
    by_hand = seeds.filter(seed => seed.is_hand_crossed).filter_map(seed => seed.parents)
    expect by_hand.size == 2 * ended.crosses.size
    for cross in ended.crosses {
      expect by_hand.count(pair => pair == cross) == 2 * ended.crosses.count(pair => pair == cross)
    }

    couples = seeds.filter_map(seed => seed.parents)
    for at, plant in ended.plants {
      expect couples.any(pair => pair.mother == at or pair.father == at) == (plant.fate is :spared)
    }
  }
}

test "crosses that were refused or taken back leave no trace" (number: u16, luck: u16) {
  var direct = Game.new(number), rng = random.new(luck)
  spared = each(2, 15, 16)
  while direct.stage() is :choosing(at) {
    direct.decide(if at < spared { :spare } else { :eat })
  }

  var hesitant = copy direct
  for _ in 0..4 {
    cross_at_random(edit hesitant, edit rng)
    for _ in 0..rng.below(4) { hesitant.take_back_cross() }
  }

  for pair in hesitant.current().crosses { expect direct.cross(pair) is none }
  direct.end_season()
  hesitant.end_season()
  expect direct.seasons == hesitant.seasons
    and direct.rng.below(1 << 40) == hesitant.rng.below(1 << 40)
}
