// What a row has in it, and the library's and the household's terms, as README.md and NOTES.md
// give them. Only claims use this.
//
// This reads a plant's genes for itself, and has its own numbers. Keep it apart from the code that
// it checks, or one slip would change both.
import ./genes { Genome, Threat, Trait }
import ./plant { Parents, Plant }

// A gene's position on a strand.
pub type Locus = Int where 0 <= it < 9

// A trait's two visible genes are followed by its hidden one.
spec fn first_locus(wanted: Trait) -> Locus {
  match wanted {
    :flavor => 0
    :size => 3
    :earliness => 6
  }
}

spec fn shield_locus(threat: Threat) -> Locus {
  match threat {
    :rust => 2
    :drought => 5
    :mildew => 8
  }
}

// A visible gene gives 0 to 3 points a copy, and a hidden gene's softest variant gives one.
pub spec fn points(genome: Genome, wanted: Trait) -> Int {
  at = first_locus(wanted)
  (mother, father) = (genome.from_mother, genome.from_father)
  mother[at]
    + mother[at + 1]
    + (if mother[at + 2] == 0 { 1 } else { 0 })
    + father[at]
    + father[at + 1]
    + (if father[at + 2] == 0 { 1 } else { 0 })
}

// Only a hidden gene's two hardiest variants give a shield.
pub spec fn has_shield(genome: Genome, threat: Threat) -> Bool {
  genome.from_mother[shield_locus(threat)] >= 2 or genome.from_father[shield_locus(threat)] >= 2
}

pub spec fn is_in(row: [Plant], at: Locus, rank: Int) -> Bool {
  row.any(
    plant => plant.seed.genome.from_mother[at] == rank or plant.seed.genome.from_father[at] == rank
  )
}

pub spec fn copies_in(row: [Plant], at: Locus, rank: Int) -> Int {
  row.sum(plant => {
    genome = plant.seed.genome
    Int(genome.from_mother[at] == rank) + Int(genome.from_father[at] == rank)
  })
}

pub spec fn variants_in(row: [Plant]) -> Int {
  range_list(0, 36).count(number => is_in(row, number / 4, number % 4))
}

pub spec fn shielded_in(row: [Plant], threat: Threat) -> Int {
  row.count(plant => has_shield(plant.seed.genome, threat))
}

pub spec fn points_in(row: [Plant], wanted: Trait) -> Int {
  row.sum(plant => points(plant.seed.genome, wanted))
}

pub spec fn is_healthy(row: [Plant]) -> Bool {
  variants_in(row) >= 20
    and shielded_in(row, :drought) >= 4
    and shielded_in(row, :rust) >= 4
    and shielded_in(row, :mildew) >= 4
}

// How many points the whole row has gained, over all three traits.
pub spec fn gain(borrowed: [Plant], returned: [Plant]) -> Int {
  points_in(returned, :flavor)
    - points_in(borrowed, :flavor)
    + points_in(returned, :size)
    - points_in(borrowed, :size)
    + points_in(returned, :earliness)
    - points_in(borrowed, :earliness)
}

// What the household has for the winter. This takes each plant's meals from the code.
pub spec fn food(pantry: Int, row: [Plant]) -> Int {
  pantry + row.sum(plant => if plant.fate is :eaten { plant.meals() } else { 0 })
}

pub spec fn goes_hungry(pantry: Int, row: [Plant]) -> Bool { food(pantry, row) < 24 }

// Two different spared plants of the row.
pub spec fn is_couple(pair: Parents, row: [Plant]) -> Bool {
  pair.mother != pair.father
    and pair.mother < row.size
    and pair.father < row.size
    and row[pair.mother].fate is :spared
    and row[pair.father].fate is :spared
}

pub spec fn is_in_no_cross(at: Int, crosses: [Parents]) -> Bool {
  every cross in crosses { cross.mother != at and cross.father != at }
}

// How many spared plants are in no hand cross.
pub spec fn uncrossed_in(row: [Plant], crosses: [Parents]) -> Int {
  range_list(0, row.size).count(at => {
    row.get(at) is some(plant) and plant.fate is :spared and is_in_no_cross(at, crosses)
  })
}

pub spec fn allows_crosses(row: [Plant], crosses: [Parents]) -> Bool {
  crosses.size <= 4 and 16 - 2 * crosses.size >= uncrossed_in(row, crosses)
}
