import ./genes { all_variants }

fn row_sparing(spared: [Int], edit rng: Rng) -> List<Plant> {
  seeds = borrow_packet(edit rng)
  List.filled_by(packet_size, at => {
    Plant { seed: seeds[at], fate: if spared.has(at) { :spared } else { :eaten } }
  })
}

test "the borrowed packet has eight copies of every variant" (luck: u64) {
  var rng = random.new(luck)
  seeds = borrow_packet(edit rng)
  for variant in all_variants {
    expect seeds.sum(seed => seed.genome.pair(variant.gene).count(held => held == variant)) == 8
  }
}

test "one plant can't set seed" {
  var rng = random.new(1)
  expect save_seed(row_sparing([], edit rng), edit rng) is none
  expect save_seed(row_sparing([5], edit rng), edit rng) is none
}

test "every spared plant is a mother, and no other plant is a parent" (luck: u64) {
  var rng = random.new(luck)
  seeds = save_seed(row_sparing([0, 3, 4, 9, 15], edit rng), edit rng) else panic("no seed")
  couples = seeds.filter_map(seed => seed.parents)
  expect couples.size == packet_size
  expect Set.of(couples.map(couple => Int(couple.mother))) == Set.of([0, 3, 4, 9, 15])
  expect couples.all(couple => couple.father is 0 | 3 | 4 | 9 | 15)
}

test "either copy of a gene is as likely to be passed on, whatever the next gene does" {
  var rng = random.new(1)
  parent = Genome { from_mother: [0; 9], from_father: [3; 9] }
  strands = List.filled_by(2000, _ => draw_strand(parent, edit rng))
  for gene in 0..gene_count {
    expect 900 < strands.count(strand => strand[gene] == 3) < 1100
    expect 900 < strands.count(strand => strand[gene] == strand[(gene + 1) % gene_count]) < 1100
  }
}

test "the spared plants take turns as the mother" (luck: u64) {
  var rng = random.new(luck)
  spared = [0, 3, 4, 9, 15][..each(2..=5)]
  seeds = save_seed(row_sparing(spared, edit rng), edit rng) else panic("no seed")
  turns = seeds.filter_map(seed => spared.find(try seed.parents?.mother))
  expect turns.size == 16
  for at in 1..turns.size { expect turns[at] == (turns[at - 1] + 1) % spared.size }
}

test "any two spared plants are as likely to cross as any other two" {
  var rng = random.new(1), crosses = Map<Parents, Int>()
  row = row_sparing([0, 3, 4, 9, 15], edit rng)
  for _ in 0..500 {
    for seed in save_seed(row, edit rng) else panic("no seed") {
      crosses.increment(seed.parents else panic("no parents"))
    }
  }

  // The 8,000 seeds are shared among 20 couples.
  expect crosses.size == 20 and crosses.all((_, count) => 340 < count < 460)
}

test "each seed is a cross of its own, even from the same two parents" (luck: u64) {
  var rng = random.new(luck)
  parent = Plant {
    seed: Seed { genome: Genome { from_mother: [0; 9], from_father: [3; 9] } },
    fate: :spared,
  }

  // There are 2^18 crosses to draw from, so a pair of twins is rare, and four pairs out of reach.
  seeds = save_seed([parent, parent], edit rng) else panic("no seed")
  expect Set.of(seeds.map(seed => seed.genome)).size > 12
}
