// One season: a row of plants to decide on in turn, and the household that eats from it.
import random { Rng }
import ./breeding { Refusal, refusal }
import ./genes { Threat, Variant }
import ./plant { Fate, Parents, Plant, Seed, is_fairly_treated, sprout }
import ./terms

// What the household eats between one season and the next.
pub const meals_needed = 24

// The most meals that keep until the next season.
pub const pantry_size = 12

pub type Pantry = Int where 0 <= it <= pantry_size

pub type Choice = eat | spare

pub type Season {
  // This is none in a fair year.
  pub readonly threat: Threat?,
  // The meals that were left from the season before.
  pub readonly pantry: Pantry,
  pub readonly plants: List<Plant>,
  // The crosses that the gardener has made by hand among these plants, in order.
  pub readonly crosses: List<Parents> = [],
}
  claim @crosses.is_empty() or every plant in @plants { plant.fate is not :waiting }
  claim every cross in @crosses { terms.is_couple(cross, @plants) }

  // The crosses are allowed, and still would be if the latest ones were taken back.
  claim every kept in 1..=@crosses.size { terms.allows_crosses(@plants, @crosses[..kept]) }

// The earliest plants come up first, so a gardener who fills the pantry first breeds for lateness.
pub fn Season.sow(seeds: [Seed], threat: Threat?, pantry: Pantry, edit rng: Rng) -> Season {
  claim result.threat == threat and result.pantry == pantry and result.plants.size == seeds.size
  claim every plant in result.plants { seeds.has(plant.seed) and plant.fate is :waiting | :died }

  claim result.crosses.is_empty()
  claim every plant in result.plants { is_fairly_treated(plant, threat) }

  // Every seed is sown just once, so none is dropped, and none is doubled.
  claim is_permutation(result.plants.map(plant => plant.seed), seeds)

  var plants = List<Plant>()
  for seed in seeds.sorted_by(seed => -seed.genome.score(:earliness)) {
    plants.push(sprout(seed, threat, edit rng))
  }

  Season { threat, pantry, plants }
}

pub fn Season.count(self, fate: Fate) -> Size { @plants.count(plant => plant.fate == fate) }

// The position of the plant that's up now, or none once all have been decided.
pub fn Season.next_up(self) -> Size? {
  // The plants come up in order, and no living one is passed over.
  claim if result is some(up) { up < @plants.size and @plants[up].fate is :waiting }
  claim every at in 0..(result else @plants.size) { @plants[at].fate is not :waiting }

  @plants.find_where(plant => plant.fate is :waiting)
}

// Eats or spares the plant that's up.
pub fn Season.decide(edit self, choice: Choice) {
  require @next_up() is not none

  // One waiting plant gets the fate that was chosen, and nothing else changes.
  claim @threat == old @threat and @pantry == old @pantry and @plants.size == old @plants.size
  claim @crosses == old @crosses
  claim every at, before in old @plants {
    if (old self).next_up() == at {
      before.fate is :waiting
        and @plants[at] == Plant { ..before, fate: if choice is :eat { :eaten } else { :spared } }
    } else {
      @plants[at] == before
    }
  }

  // An eaten plant adds its meals once, and a spared one adds none.
  claim if (old self).next_up() is some(at) {
    @food() == (old self).food() + if choice is :eat { @plants[at].meals() } else { 0 }
  }

  at = @next_up() else panic("no plant is up")
  @plants[at].fate = match choice {
    :eat => :eaten
    :spare => :spared
  }
}

// Whether the position holds a plant that was spared.
pub fn Season.is_spared(self, at: Size) -> Bool {
  at < @plants.size and @plants[at].fate is :spared
}

// Adds a hand cross, or returns why it's refused. No seed is drawn until the season ends.
pub fn Season.cross(edit self, pair: Parents) -> Refusal? {
  require @is_spared(pair.mother) and @is_spared(pair.father) and pair.mother != pair.father
  require @next_up() is none

  claim (result is none) == terms.allows_crosses(@plants, old @crosses + [pair])
  claim @crosses == if result is none { old @crosses + [pair] } else { old @crosses }
  claim @threat == old @threat and @pantry == old @pantry and @plants == old @plants

  wanted = @crosses + [pair]
  if refusal(@plants, wanted) is some(reason) { return reason }
  @crosses = wanted
  none
}

// Takes back the latest hand cross, if there is one.
pub fn Season.take_back_cross(edit self) {
  claim @crosses == (old @crosses)[..max(old @crosses.size - 1, 0)]
  claim @threat == old @threat and @pantry == old @pantry and @plants == old @plants

  _ = @crosses.pop()
}

// The meals that the household has so far for this winter.
pub fn Season.food(self) -> Int {
  claim result == terms.food(@pantry, @plants)

  @pantry + @plants.sum(plant => if plant.fate is :eaten { plant.meals() } else { 0 })
}

// What the plants that are still undecided would make, if all were eaten.
pub fn Season.meals_in_the_ground(self) -> Int {
  @plants.sum(plant => if plant.fate is :waiting { plant.meals() } else { 0 })
}

// The most that the household can have for this winter, if so many more plants are to be spared.
pub fn Season.most_food(self, sparing: Size) -> Int {
  meals = @plants.filter(plant => plant.fate is :waiting).map(plant => plant.meals())
  @food() + @meals_in_the_ground() - meals.sorted().first_items(sparing).sum()
}

pub fn Season.is_hungry(self) -> Bool {
  claim result == terms.goes_hungry(@pantry, @plants)

  @food() < meals_needed
}

// The meals that the next season starts with.
pub fn Season.leftovers(self) -> Pantry {
  claim result == 0 or result <= @food() - meals_needed

  // No meal is thrown out while the pantry has room for it.
  claim result == 12 or result >= terms.food(@pantry, @plants) - 24

  (@food() - meals_needed).clamp(0, pantry_size)
}

// Whether any seed that was sown had this variant, even one that then died or was eaten.
pub fn Season.has(self, variant: Variant) -> Bool {
  claim result == terms.is_in(@plants, Int(variant.gene), variant.rank)

  @plants.any(plant => plant.seed.genome.carries(variant))
}
