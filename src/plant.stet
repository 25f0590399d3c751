// A seed, the plant that it becomes in a season's weather, and what that plant is worth as dinner.
import random { Rng }
import ./genes { Genome, Threat }
import ./terms

// Positions in the row that the parents grew in.
pub data Parents { mother: Size, father: Size }

// A seed from the library has no known parents.
pub data Seed { genome: Genome, parents: Parents? = none, is_hand_crossed: Bool = false }

pub type Kinship = siblings | half_siblings

// For two seeds of one packet. It's none if they share no parent that's known.
pub fn kinship(one: Seed, other: Seed) -> Kinship? {
  (ours, theirs) = (try one.parents, try other.parents)
  shared = [ours.mother, ours.father].count(at => at == theirs.mother or at == theirs.father)
  if shared == 2 { :siblings } else if shared == 1 { :half_siblings } else { none }
}

pub type Fate = waiting | eaten | spared | died

// `is_ailing` means that the season's threat has hurt the plant.
pub data Plant { seed: Seed, is_ailing: Bool = false, fate: Fate = :waiting }

// The shields that it takes to come through a threat unharmed.
pub const full_shield = 2

// A plant with no shield lives only by outgrowing the threat. Its chance is its earliness in this.
const outgrow_odds = 20

// A fair year harms no plant, and a bad one kills only those with no shield against it.
pub spec fn is_fairly_treated(plant: Plant, threat: Threat?) -> Bool {
  match threat {
    none => plant.fate is not :died and not plant.is_ailing
    some(faced) => plant.fate is not :died or not terms.has_shield(plant.seed.genome, faced)
  }
}

// `threat` is none in a fair year.
pub fn sprout(seed: Seed, threat: Threat?, edit rng: Rng) -> Plant {
  claim result.seed == seed
  claim result.fate is :waiting | :died
  claim is_fairly_treated(result, threat)

  faced = threat else return Plant { seed }
  shields = seed.genome.shields(faced)
  dies = shields == 0 and rng.below(outgrow_odds) >= seed.genome.score(:earliness)
  Plant { seed, is_ailing: shields < full_shield, fate: if dies { :died } else { :waiting } }
}

pub fn Plant.is_weak(self) -> Bool { @is_ailing or @seed.genome.is_inbred() }

// Size counts for twice as much as flavor, so the best parents are also the best dinners.
pub fn Plant.meals(self) -> Int {
  // Every plant is worth eating.
  claim 1 <= result <= 8

  full = 2 + (2 * @seed.genome.score(:size) + @seed.genome.score(:flavor)) / 7
  if @is_weak() { full.ceil_div(2) } else { full }
}
