// Where seeds come from: the library's packet, and then crosses between spared plants.
import random { Rng }
import ./genes { Genome, Rank, Strand, gene_count, rank_count }
import ./plant { Parents, Plant, Seed }
import ./terms

pub const packet_size = 16

// It takes two plants to set seed, since a beet can't pollinate itself.
pub const min_parents = 2

// The gardener may make this many crosses by hand in a season, and each sets this many seeds.
pub const max_crosses = 4
pub const seeds_per_cross = 2

// Every variant is equally common in the packet, so none starts out rare.
pub fn borrow_packet(edit rng: Rng) -> List<Seed> {
  claim result.size == packet_size

  var strands = List.filled(2 * packet_size, Strand([0; gene_count]))
  for gene in 0..gene_count {
    var deck = List.filled_by(strands.size, at => Rank(at % rank_count))
    rng.shuffle(edit deck)
    for at, rank in deck { strands[at][gene] = rank }
  }

  List.filled_by(packet_size, at => {
    Seed { genome: Genome { from_mother: strands[2 * at], from_father: strands[2 * at + 1] } }
  })
}

// For every gene, the strand has one of the parent's two copies.
pub spec fn is_drawn_from(strand: Strand, parent: Genome) -> Bool {
  every gene in 0..gene_count {
    strand[gene] == parent.from_mother[gene] or strand[gene] == parent.from_father[gene]
  }
}

// The seed has one copy of each gene from each of two different spared plants in the row.
pub spec fn is_bred_from(seed: Seed, row: [Plant]) -> Bool {
  seed.parents is some(parents)
    and parents.mother != parents.father
    and parents.mother < row.size
    and parents.father < row.size
    and row[parents.mother].fate is :spared
    and row[parents.father].fate is :spared
    and is_drawn_from(seed.genome.from_mother, row[parents.mother].seed.genome)
    and is_drawn_from(seed.genome.from_father, row[parents.father].seed.genome)
}

// There are two hand-crossed seeds for each of these crosses, with its mother and father, and no
// more.
pub spec fn has_two_of_each(seeds: [Seed], crosses: [Parents]) -> Bool {
  every pair: Parents {
    seeds.count(seed => seed.is_hand_crossed and seed.parents == pair)
      == 2 * crosses.count(cross => cross == pair)
  }
}

pub spec fn is_child_of(seed: Seed, at: Int) -> Bool {
  seed.parents is some(parents) and (parents.mother == at or parents.father == at)
}

pub spec fn leaves_none_childless(seeds: [Seed], row: [Plant]) -> Bool {
  every at, plant in row {
    if plant.fate is :spared {
      any seed in seeds { is_child_of(seed, at) }
    }
  }
}

fn draw_strand(parent: Genome, edit rng: Rng) -> Strand {
  claim is_drawn_from(result, parent)

  var strand = parent.from_mother
  for gene in 0..gene_count {
    if rng.below(2) == 1 { strand[gene] = parent.from_father[gene] }
  }

  strand
}

pub fn spared_positions(row: [Plant]) -> List<Size> {
  claim result.size == row.count(plant => plant.fate is :spared)
  claim every at in result { at < row.size and row[at].fate is :spared }
  claim every at, plant in row {
    if plant.fate is :spared { result.has(at) }
  }

  claim every i in 0..result.size {
    every j in 0..i { result[j] < result[i] }
  }

  var spared = List<Size>()
  for at, plant in row {
    if plant.fate is :spared { spared.push(at) }
  }

  spared
}

fn is_crossed(at: Size, crosses: [Parents]) -> Bool {
  claim result == not terms.is_in_no_cross(at, crosses)

  crosses.any(cross => cross.mother == at or cross.father == at)
}

// The spared plants that are in no hand cross.
fn uncrossed_positions(row: [Plant], crosses: [Parents]) -> List<Size> {
  claim result.size == terms.uncrossed_in(row, crosses)
  claim every at in result { at < row.size and row[at].fate is :spared }
  claim every at, plant in row {
    if plant.fate is :spared and terms.is_in_no_cross(at, crosses) { result.has(at) }
  }

  var uncrossed = List<Size>()
  for at, plant in row {
    if plant.fate is :spared and not is_crossed(at, crosses) { uncrossed.push(at) }
  }

  uncrossed
}

pub fn seeds_left_to_bees(crosses: [Parents]) -> Int {
  packet_size - seeds_per_cross * crosses.size
}

pub type Refusal =
  | too_many_crosses
  // The bees would have this many seeds for this many spared plants that are in no hand cross.
  | too_few_seeds(seeds: Int, plants: Size)

// Why a season can't have all of these hand crosses, or none if it can.
pub fn refusal(row: [Plant], crosses: [Parents]) -> Refusal? {
  claim (result is none) == terms.allows_crosses(row, crosses)

  // The reason that it gives is a true one.
  claim (result == :too_many_crosses) == (crosses.size > 4)
  claim if result is some(:too_few_seeds(left, waiting)) {
    left == 16 - 2 * crosses.size and waiting == terms.uncrossed_in(row, crosses)
  }

  if crosses.size > max_crosses { return :too_many_crosses }
  seeds = seeds_left_to_bees(crosses)
  plants = uncrossed_positions(row, crosses).size
  if seeds < plants { :too_few_seeds(seeds, plants) } else { none }
}

fn set_seed(row: [Plant], parents: Parents, is_hand_crossed: Bool, edit rng: Rng) -> Seed {
  proved require terms.is_couple(parents, row)

  claim is_bred_from(result, row)
  claim result.parents == parents and result.is_hand_crossed == is_hand_crossed

  from_mother = draw_strand(row[parents.mother].seed.genome, edit rng)
  from_father = draw_strand(row[parents.father].seed.genome, edit rng)
  Seed { genome: Genome { from_mother, from_father }, parents, is_hand_crossed }
}

fn cross_by_hand(row: [Plant], crosses: [Parents], edit rng: Rng) -> List<Seed> {
  proved require every cross in crosses { terms.is_couple(cross, row) }

  claim result.size == 2 * crosses.size and every seed in result { is_bred_from(seed, row) }
  claim has_two_of_each(result, crosses)
  claim every cross in crosses {
    any seed in result { seed.parents == cross }
  }

  var seeds = List<Seed>()
  for cross in crosses {
    for _ in 0..seeds_per_cross {
      seeds.push(set_seed(row, cross, is_hand_crossed: true, edit rng))
    }
  }

  seeds
}

// The same plants in the same order, but going round from any one of them. With no plants, it draws
// no number, which would change what every packet grows into.
fn from_any_start(plants: [Size], edit rng: Rng) -> List<Size> {
  claim is_permutation(result, plants)

  if plants.is_empty() { return [] }
  start = rng.below(plants.size)
  plants[start..] + plants[..start]
}

// The spared plants take turns as the mother. Those in no hand cross go first, so that chance never
// leaves one of them without offspring.
fn cross_by_bees(row: [Plant], crosses: [Parents], edit rng: Rng) -> List<Seed> {
  proved require crosses.size <= max_crosses and row.count(plant => plant.fate is :spared) >= 2

  claim result.size == 16 - 2 * crosses.size
  claim every seed in result { is_bred_from(seed, row) and not seed.is_hand_crossed }
  claim if terms.allows_crosses(row, crosses) {
    every at, plant in row {
      if plant.fate is :spared and terms.is_in_no_cross(at, crosses) {
        any seed in result { is_child_of(seed, at) }
      }
    }
  }

  spared = spared_positions(row)
  uncrossed = from_any_start(uncrossed_positions(row, crosses), edit rng)
  mothers = uncrossed + from_any_start(spared.filter(at => is_crossed(at, crosses)), edit rng)

  var seeds = List<Seed>()
  for turn in 0..seeds_left_to_bees(crosses) {
    mother = mothers[turn % mothers.size]
    other = rng.below(spared.size - 1)
    father = spared[if spared[other] < mother { other } else { other + 1 }]
    seeds.push(set_seed(row, Parents { mother, father }, is_hand_crossed: false, edit rng))
  }

  seeds
}

// Returns the next packet, or none if too few plants were spared.
pub fn save_seed(row: [Plant], crosses: [Parents], edit rng: Rng) -> List<Seed>? {
  proved require crosses.size <= max_crosses
  proved require every cross in crosses { terms.is_couple(cross, row) }

  claim (result is none) == (row.count(plant => plant.fate is :spared) < min_parents)
  claim if result is some(seeds) {
    seeds.size == packet_size and every seed in seeds { is_bred_from(seed, row) }
  }

  claim if result is some(seeds) { has_two_of_each(seeds, crosses) }
  claim if result is some(seeds) and terms.allows_crosses(row, crosses) {
    leaves_none_childless(seeds, row)
  }

  if row.count(plant => plant.fate is :spared) < min_parents { return none }
  by_hand = cross_by_hand(row, crosses, edit rng)
  by_hand + cross_by_bees(row, crosses, edit rng)
}
