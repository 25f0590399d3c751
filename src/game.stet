// A whole loan, from the borrowed packet to the one that's returned.
import random { Rng }
import ./breeding {
  Refusal, borrow_packet, has_two_of_each, is_bred_from, leaves_none_childless, min_parents,
  packet_size, save_seed,
}
import ./genes { Threat, Variant }
import ./plant { Parents, Seed, is_fairly_treated }
import ./season { Choice, Season, meals_needed, pantry_size }
import ./terms

pub const season_count = 8

// The same number always gives the same packet and the same weather.
pub type PacketNumber = Int where it >= 0

pub type Failure = too_few_parents | seed_eaten

pub type Stage =
  // The plant at this position is up.
  | choosing(Size)
  // Every plant is decided, and the season can end.
  | harvested
  | returned
  | failed(Failure)

pub type Game {
  pub readonly packet_number: PacketNumber,
  // The threat in each season, or none for a fair year.
  pub readonly weather: List<Threat?>,
  // Every season so far. After the eighth comes the library's trial of the returned packet.
  pub readonly seasons: List<Season>,
  failure: Failure? = none,
  rng: Rng,
}
  claim 1 <= @seasons.size <= season_count + 1 and @weather.size == season_count
  claim every season in @seasons { season.plants.size == packet_size }

  // Every seed gets one copy of each gene from each of two plants that were spared.
  claim every at in 1..@seasons.size {
    every plant in @seasons[at].plants { is_bred_from(plant.seed, @seasons[at - 1].plants) }
  }

  // Each hand cross gives two seeds of just its mother and father, and every spared plant has a
  // child.
  claim every at in 1..@seasons.size {
    has_two_of_each(seeds_of(@seasons[at]), @seasons[at - 1].crosses)
  }

  claim every at in 1..@seasons.size {
    leaves_none_childless(seeds_of(@seasons[at]), @seasons[at - 1].plants)
  }

  // Each season has the weather that was forecast for it, and the library's trial harms no seed.
  claim every at, season in @seasons { season.threat == (@weather.get(at) else none) }
  claim every season in @seasons {
    every plant in season.plants { is_fairly_treated(plant, season.threat) }
  }

  // A season is only left behind once every plant in it has been decided.
  claim every at in 1..@seasons.size {
    every plant in @seasons[at - 1].plants { plant.fate is not :waiting }
  }

  // A choice is final, and so is a death.
  claim every method {
    every generation, season in old @seasons {
      every at, plant in season.plants {
        plant.fate is :waiting or @seasons[generation].plants[at] == plant
      }
    }
  }

  // A season that's over never changes.
  claim every method {
    @seasons.size >= old @seasons.size
      and every at in 0..(old @seasons.size - 1) { @seasons[at] == (old @seasons)[at] }
  }

spec fn seeds_of(season: Season) -> [Seed] { season.plants.map(plant => plant.seed) }

// No plant has been eaten, spared or crossed yet.
spec fn is_undecided(season: Season) -> Bool {
  season.crosses.is_empty() and every plant in season.plants { plant.fate is :waiting | :died }
}

pub fn Game.new(packet_number: PacketNumber) -> Game {
  claim result.seasons.size == 1 and is_undecided(result.seasons[0])
  claim result.seasons[0].pantry == 12

  var rng = random.new(packet_number)
  weather = draw_weather(edit rng)
  seeds = borrow_packet(edit rng)
  first = Season.sow(seeds, weather[0], pantry_size, edit rng)
  Game { packet_number, weather, seasons: [first], rng }
}

// The first two years are fair, which leaves time to breed out a shield before it's needed. The
// other six have each threat once, one of them again, and two more fair years.
fn draw_weather(edit rng: Rng) -> List<Threat?> {
  claim result.size == season_count

  repeated = Threat.all[rng.below(Threat.all.size)]
  var later: List<Threat?> = [:drought, :rust, :mildew, repeated, none, none]
  rng.shuffle(edit later)
  fair: List<Threat?> = [none, none]
  fair + later
}

// The latest season's position in `seasons`. The borrowed packet is generation 0.
pub fn Game.generation(self) -> Size { @seasons.size - 1 }

// The screens count seasons from 1.
pub fn season_number(generation: Size) -> Int { generation + 1 }

pub fn Game.current(self) -> read Season { @seasons[@generation()] }

pub fn Game.stage(self) -> Stage {
  // The packet goes back after eight seasons, and never sooner.
  claim if result is :returned { @seasons.size == 8 + 1 }
  claim if result is :choosing(_) | :harvested { @seasons.size <= 8 }

  if @failure is some(failure) { return :failed(failure) }
  if @seasons.size > season_count { return :returned }
  if @current().next_up() is some(at) { :choosing(at) } else { :harvested }
}

pub fn Game.is_over(self) -> Bool {
  claim result == (@failure is not none or @seasons.size == 8 + 1)

  @stage() is :returned | :failed(_)
}

// The game is over, and no packet went back.
pub fn Game.has_strain_ended(self) -> Bool { @stage() is :failed(_) }

// It's none as long as some choices for the plants that are left would get through this season.
// Otherwise it's how the game ends for a gardener who keeps two parents if there are two to keep.
pub fn Game.certain_failure(self) -> Failure? {
  season = @current()
  if season.count(:spared) + season.count(:waiting) < min_parents { return :too_few_parents }
  parents_to_find = max(min_parents - season.count(:spared), 0)
  cannot_be_fed = season.most_food(sparing: parents_to_find) < meals_needed
  if cannot_be_fed and @is_last_chance() { :seed_eaten } else { none }
}

// The household puts up with one hungry winter. In a second, it eats the seed.
pub fn Game.is_last_chance(self) -> Bool {
  claim result == any at in 0..@seasons.size - 1 {
    terms.goes_hungry(@seasons[at].pantry, @seasons[at].plants)
  }

  @seasons[..@generation()].any(season => season.is_hungry())
}

pub fn Game.decide(edit self, choice: Choice) {
  require @stage() is :choosing(_)

  // The choice reaches the plant that's up, and only eating it adds to the household's food.
  claim @seasons.size == old @seasons.size
  claim if (old self).stage() is :choosing(at) {
    @current().plants[at].fate == (if choice is :eat { :eaten } else { :spared })
      and @current().food()
        == (old self).current().food()
          + if choice is :eat { @current().plants[at].meals() } else { 0 }
  }

  // It reaches no other plant.
  claim every at, plant in (old self).current().plants {
    (old self).stage() == :choosing(at) or @current().plants[at] == plant
  }

  @seasons[@generation()].decide(choice)
}

// Plants can be crossed by hand once all are decided, unless gathering the seed would lose the
// game.
pub fn Game.can_cross(self) -> Bool { @stage() is :harvested and @certain_failure() is none }

// Nothing differs but the lists of crosses. In particular, no random number has been drawn.
spec fn differs_only_in_crosses(one: Game, other: Game) -> Bool {
  one.packet_number == other.packet_number
    and one.weather == other.weather
    and one.failure == other.failure
    and identical(one.rng, other.rng)
    and one.seasons.size == other.seasons.size
    and every at, season in one.seasons {
      season.threat == other.seasons[at].threat
        and season.pantry == other.seasons[at].pantry
        and season.plants == other.seasons[at].plants
    }
}

// Adds a hand cross, or returns why it's refused.
pub fn Game.cross(edit self, pair: Parents) -> Refusal? {
  require @stage() is :harvested

  claim differs_only_in_crosses(self, old self)
  claim (result is none)
    == terms.allows_crosses(@current().plants, (old self).current().crosses + [pair])
  claim @current().crosses
    == if result is none {
      (old self).current().crosses + [pair]
    } else {
      (old self).current().crosses
    }

  @seasons[@generation()].cross(pair)
}

pub fn Game.take_back_cross(edit self) {
  require @stage() is :harvested

  claim differs_only_in_crosses(self, old self)
  claim @current().crosses
    == (old self).current().crosses[..max((old self).current().crosses.size - 1, 0)]

  @seasons[@generation()].take_back_cross()
}

// Feeds the household, crosses the spared plants and sows their seed.
pub fn Game.end_season(edit self) {
  require @stage() is :harvested

  claim @seasons[..old @seasons.size] == old @seasons

  // All of its luck comes from the packet's number.
  claim never uses Random

  // The game is lost only for want of parents, or to a second hungry winter.
  claim (@stage() is :failed(_))
    == ((old self).current().count(:spared) < 2
      or ((old self).current().is_hungry() and (old self).is_last_chance()))

  // The reason that it gives is a true one.
  claim if @stage() == :failed(:seed_eaten) { (old self).current().is_hungry() }
  claim if @stage() == :failed(:too_few_parents) { (old self).current().count(:spared) < 2 }

  // Otherwise it moves on, and the next season gets only the meals that weren't needed.
  claim @stage() is :failed(_)
    or (@seasons.size == old @seasons.size + 1
      and @current().pantry == (old self).current().leftovers())

  // Every choice in the next row is left to the gardener.
  claim @stage() is :failed(_) or is_undecided(@current())

  // The next row, or the packet that goes back, is exactly the seed that this row's crosses made.
  claim save_seed.calls.size == 1
  claim @stage() is :failed(_) or any save_seed(row, crosses, _) returned saved {
    row == (old self).current().plants
      and crosses == (old self).current().crosses
      and saved is some(packet)
      and is_permutation(@current().plants.map(plant => plant.seed), packet)
  }

  ended = @seasons[@generation()]
  seeds = save_seed(ended.plants, ended.crosses, edit @rng) else {
    @failure = :too_few_parents
    return
  }

  if ended.is_hungry() and @is_last_chance() {
    @failure = :seed_eaten
    return
  }

  // The library's trial is grown under glass.
  threat = if @seasons.size < season_count { @weather[@seasons.size] } else { none }
  next = Season.sow(seeds, threat, ended.leftovers(), edit @rng)
  @seasons.push(next)
}

// A variant that no spared plant carries is missing from every later season.
pub proof fn unspared_variant_dies_out(game: Game, variant: Variant, lost_in: Size, later: Size) {
  require lost_in < later < game.seasons.size
  require every plant in game.seasons[lost_in].plants {
    if plant.fate is :spared { not plant.seed.genome.carries(variant) }
  }

  claim not game.seasons[later].has(variant)

  if later - 1 > lost_in { unspared_variant_dies_out(game, variant, lost_in, later - 1) }
}

// A variant that has died out never returns.
pub proof fn lost_variant_never_returns(game: Game, variant: Variant, lost_in: Size, later: Size) {
  require lost_in < later < game.seasons.size and not game.seasons[lost_in].has(variant)

  claim not game.seasons[later].has(variant)

  unspared_variant_dies_out(game, variant, lost_in, later)
}
