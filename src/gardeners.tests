// Gardeners who play whole games, and a row to try single moves on, for the other tests.
import random { Rng }
import ./game { Game }
import ./genes { Gene, Genome, Threat, Trait, all_variants }
import ./marks { mark_of }
import ./plant { Parents, Seed }
import ./season { Choice, Season, meals_needed }
import ./sight { Lens }
import ./verdict { total_score }

// Plays until the game is over. `choose` is given the position of the plant that's up.
// `between_moves` has the game at its start and after every move, and may cross plants by hand.
fn play_out(
  packet_number: Int,
  choose: fn(Game, Size) -> Choice,
  between_moves: fn(edit Game),
) -> Game {
  var game = Game.new(packet_number)
  loop {
    between_moves(edit game)
    match game.stage() {
      :choosing(at) => game.decide(choose(game, at))
      :harvested => game.end_season()
      :returned | :failed(_) => return game
    }
  }
}

// A finished game, with no hand cross.
pub fn play(packet_number: Int, choose: fn(Game, Size) -> Choice) -> Game {
  play_out(packet_number, choose, (edit _) => {})
}

// Eats until the household is fed, and spares the rest, but always keeps two parents.
pub fn pantry_first(game: Game, _at: Size) -> Choice {
  season = game.current()
  if season.is_hungry() and season.count(:spared) + season.count(:waiting) > 2 {
    :eat
  } else {
    :spare
  }
}

// Spares the `count` best-looking plants of each row, as far as it can still feed the household.
pub fn keep_best(game: Game, at: Size, count: Int) -> Choice {
  season = game.current()
  looks = season.plants.map(plant => Trait.all.sum(wanted => plant.seed.genome.score(wanted)))
  best_first = List
    .filled_by(looks.size, position => position)
    .filter(position => season.plants[position].fate is not :died)
    .sorted_by(position => -looks[position])
  var kept = copy best_first.first_items(count)
  all_meals = season.pantry + best_first.sum(position => season.plants[position].meals())
  while kept.size > 2
      and all_meals - kept.sum(position => season.plants[position].meals()) < meals_needed {
    _ = kept.pop()
  }

  if kept.has(at) { :spare } else { :eat }
}

// Goes only by what the screen shows, and never uses the lens. It weighs a plant's looks against
// its scarce variants and its shields, and gets less choosy as it falls behind on parents.
pub fn careful(game: Game, at: Size) -> Choice {
  season = game.current()
  plant = season.plants[at]
  genome = plant.seed.genome
  (spared, waiting) = (season.count(:spared), season.count(:waiting))
  if spared + waiting <= 2 { return :spare }
  if season.is_hungry()
      and season.food() + season.meals_in_the_ground() - plant.meals() < meals_needed {
    return :eat
  }

  looks = Trait.all.sum(wanted => genome.score(wanted) - total_score(season, wanted) / 16)
  last_copies = all_variants.count(variant => {
    genome.carries(variant) and mark_of(variant, season, at, Lens()) is :last_carrier
  })

  shields = if season.threat is some(threat) { 2 * min(genome.shields(threat), 2) - 2 } else { 0 }
  softness = Trait.all.sum(wanted => genome.score(wanted))
    - Gene.all
      .filter(gene => not gene.is_hidden())
      .sum(gene => genome.pair(gene).sum(variant => variant.points()))
  behind = (spared + season.count(:eaten)) * 2 / 3 - spared
  if looks + 4 * last_copies + shields - 2 * softness + behind >= -2 { :spare } else { :eat }
}

// Chooses at random, but eats more while the household is hungry, and always keeps two parents.
fn at_random(season: Season, edit rng: Rng) -> Choice {
  if season.count(:spared) + season.count(:waiting) <= 2 { return :spare }
  appetite = if season.is_hungry() { 3 } else { 1 }
  if rng.below(4) < appetite { :eat } else { :spare }
}

// A finished game, by a gardener who chooses at random. `watch` sees the game at its start, and
// after every move.
pub fn watch_random_game(packet_number: Int, watch: fn(Game)) -> Game {
  var rng = random.new(packet_number)
  play_out(
    packet_number,
    (game, _) => at_random(game.current(), edit rng),
    (edit game) => watch(game),
  )
}

pub fn random_game(packet_number: Int) -> Game {
  watch_random_game(packet_number, _ => {})
}

// A finished game, by a gardener who fills the pantry first, but from this season on makes the same
// choice for every plant. Eating them all loses the strain at once, and sparing them all a year
// later.
pub fn neglected_game(packet_number: Int, from_season: Int, choice: Choice) -> Game {
  play(packet_number, (game, at) => {
    if game.seasons.size < from_season { pantry_first(game, at) } else { choice }
  })
}

// Tries up to five hand crosses among the spared plants, at random. Some may be refused.
pub fn cross_at_random(edit game: Game, edit rng: Rng) {
  if not game.can_cross() { return }
  var spared = List.filled_by(16, at => Size(at)).filter(at => game.current().is_spared(at))
  for _ in 0..rng.below(6) {
    rng.shuffle(edit spared)
    _ = game.cross(Parents { mother: spared[0], father: spared[1] })
  }
}

// A finished game, by a gardener who fills the pantry first, and then crosses by hand at random.
// `watch` sees the game at the end of each season, and again once its seed has been gathered.
pub fn watch_crossing_game(packet_number: Int, watch: fn(Game)) -> Game {
  var rng = random.new(packet_number), was_at_flowers = false
  play_out(packet_number, pantry_first, (edit game) => {
    is_at_flowers = game.stage() is :harvested
    cross_at_random(edit game, edit rng)
    if is_at_flowers or was_at_flowers { watch(game) }
    was_at_flowers = is_at_flowers
  })
}

// The same gardener's game, but `watch` sees it only while it's on: with one plant of each row up,
// chosen at random, and at the flowers.
pub fn watch_game_in_progress(packet_number: Int, watch: fn(Game)) -> Game {
  var rng = random.new(packet_number)
  var watched = rng.below(16)
  play_out(packet_number, pantry_first, (edit game) => match game.stage() {
    :choosing(at) => if at == watched { watch(game) }
    :harvested => {
      cross_at_random(edit game, edit rng)
      watch(game)
      watched = rng.below(16)
    }
    :returned | :failed(_) => {}
  })
}

// Four plants, of which the first and the third have Honey and Deep.
pub fn small_row(threat: Threat?) -> Season {
  common = Seed { genome: Genome { from_mother: [2; 9], from_father: [2; 9] } }
  rare = Seed { genome: Genome { ..common.genome, from_father: [3, 2, 2, 2, 2, 3, 2, 2, 2] } }
  var rng = random.new(1)
  Season.sow([rare, common, rare, common], threat, 0, edit rng)
}
