// Where seeds come from: the library's packet, and then crosses between spared plants.
import random { Rng }
import ./genes { Genome, Rank, Strand, gene_count, rank_count }
import ./plant { Parents, Plant, Seed }

pub const packet_size = 16

// It takes two plants to set seed, since a beet can't pollinate itself.
pub const min_parents = 2

// Every variant is equally common in the packet, so none starts out rare.
pub fn borrow_packet(edit rng: Rng) -> List<Seed> {
  claim result.size == packet_size

  var strands = List.filled(2 * packet_size, Strand([0; gene_count]))
  for gene in 0..gene_count {
    var deck = List.filled_by(strands.size, at => Rank(at % rank_count))
    rng.shuffle(edit deck)
    for at, rank in deck { strands[at][gene] = rank }
  }

  List.filled_by(packet_size, at => {
    Seed { genome: Genome { from_mother: strands[2 * at], from_father: strands[2 * at + 1] } }
  })
}

// For every gene, the strand has one of the parent's two copies.
pub spec fn is_drawn_from(strand: Strand, parent: Genome) -> Bool {
  every gene in 0..gene_count {
    strand[gene] == parent.from_mother[gene] or strand[gene] == parent.from_father[gene]
  }
}

// The seed has one copy of each gene from each of two different spared plants in the row.
pub spec fn is_bred_from(seed: Seed, row: [Plant]) -> Bool {
  seed.parents is some(parents)
    and parents.mother != parents.father
    and parents.mother < row.size
    and parents.father < row.size
    and row[parents.mother].fate is :spared
    and row[parents.father].fate is :spared
    and is_drawn_from(seed.genome.from_mother, row[parents.mother].seed.genome)
    and is_drawn_from(seed.genome.from_father, row[parents.father].seed.genome)
}

fn draw_strand(parent: Genome, edit rng: Rng) -> Strand {
  claim is_drawn_from(result, parent)

  var strand = parent.from_mother
  for gene in 0..gene_count {
    if rng.below(2) == 1 { strand[gene] = parent.from_father[gene] }
  }

  strand
}

fn spared_positions(row: [Plant]) -> List<Size> {
  claim result.size == row.count(plant => plant.fate is :spared)
  claim every at in result { at < row.size and row[at].fate is :spared }
  claim every i in 0..result.size {
    every j in 0..i { result[j] < result[i] }
  }

  var spared = List<Size>()
  for at, plant in row {
    if plant.fate is :spared { spared.push(at) }
  }

  spared
}

// Returns the next packet, or none if too few plants were spared. The spared plants take turns as
// the mother, so that chance never leaves one of them without offspring.
pub fn save_seed(row: [Plant], edit rng: Rng) -> List<Seed>? {
  claim (result is none) == (row.count(plant => plant.fate is :spared) < min_parents)
  claim if result is some(seeds) {
    seeds.size == packet_size and every seed in seeds { is_bred_from(seed, row) }
  }

  spared = spared_positions(row)
  if spared.size < min_parents { return none }

  var seeds = List<Seed>()
  first_turn = rng.below(spared.size)
  for count in 0..packet_size {
    turn = (first_turn + count) % spared.size
    other = rng.below(spared.size - 1)
    mother = spared[turn]
    father = spared[if other < turn { other } else { other + 1 }]
    from_mother = draw_strand(row[mother].seed.genome, edit rng)
    from_father = draw_strand(row[father].seed.genome, edit rng)
    genome = Genome { from_mother, from_father }
    seeds.push(Seed { genome, parents: Parents { mother, father } })
  }

  seeds
}
