import ./genes { all_variants }

fn row_sparing(spared: [Int], edit rng: Rng) -> List<Plant> {
  seeds = borrow_packet(edit rng)
  List.filled_by(packet_size, at => {
    Plant { seed: seeds[at], fate: if spared.has(at) { :spared } else { :eaten } }
  })
}

test "the borrowed packet has eight copies of every variant" (luck: u64) {
  var rng = random.new(luck)
  seeds = borrow_packet(edit rng)
  for variant in all_variants {
    expect seeds.sum(seed => seed.genome.pair(variant.gene).count(held => held == variant)) == 8
  }
}

test "one plant can't set seed" {
  var rng = random.new(1)
  expect save_seed(row_sparing([], edit rng), [], edit rng) is none
  expect save_seed(row_sparing([5], edit rng), [], edit rng) is none
}

test "every spared plant is a mother, and no other plant is a parent" (luck: u64) {
  var rng = random.new(luck)
  seeds = save_seed(row_sparing([0, 3, 4, 9, 15], edit rng), [], edit rng) else panic("no seed")
  couples = seeds.filter_map(seed => seed.parents)
  expect couples.size == packet_size
  expect Set.of(couples.map(couple => Int(couple.mother))) == Set.of([0, 3, 4, 9, 15])
  expect couples.all(couple => couple.father is 0 | 3 | 4 | 9 | 15)
}

test "either copy of a gene is as likely to be passed on, whatever the next gene does" {
  var rng = random.new(1)
  parent = Genome { from_mother: [0; 9], from_father: [3; 9] }
  strands = List.filled_by(2000, _ => draw_strand(parent, edit rng))
  for gene in 0..gene_count {
    expect 900 < strands.count(strand => strand[gene] == 3) < 1100
    expect 900 < strands.count(strand => strand[gene] == strand[(gene + 1) % gene_count]) < 1100
  }
}

test "the spared plants take turns as the mother" (luck: u64) {
  var rng = random.new(luck)
  spared = [0, 3, 4, 9, 15][..each(2..=5)]
  seeds = save_seed(row_sparing(spared, edit rng), [], edit rng) else panic("no seed")
  turns = seeds.filter_map(seed => spared.find(try seed.parents?.mother))
  expect turns.size == 16
  for at in 1..turns.size { expect turns[at] == (turns[at - 1] + 1) % spared.size }
}

test "any two spared plants are as likely to cross as any other two" {
  var rng = random.new(1), crosses = Map<Parents, Int>()
  row = row_sparing([0, 3, 4, 9, 15], edit rng)
  for _ in 0..500 {
    for seed in save_seed(row, [], edit rng) else panic("no seed") {
      crosses.increment(seed.parents else panic("no parents"))
    }
  }

  // The 8,000 seeds are shared among 20 couples.
  expect crosses.size == 20 and crosses.all((_, count) => 340 < count < 460)
}

test "each seed is a cross of its own, even from the same two parents" (luck: u64) {
  var rng = random.new(luck)
  parent = Plant {
    seed: Seed { genome: Genome { from_mother: [0; 9], from_father: [3; 9] } },
    fate: :spared,
  }

  // There are 2^18 crosses to draw from, so a pair of twins is rare, and four pairs out of reach.
  seeds = save_seed([parent, parent], [], edit rng) else panic("no seed")
  expect Set.of(seeds.map(seed => seed.genome)).size > 12
}

fn couple(mother: Size, father: Size) -> Parents { Parents { mother, father } }

test "a fifth cross is refused, and so is one that leaves the bees too few seeds" {
  var rng = random.new(1)
  row = row_sparing(List.filled_by(16, at => at), edit rng)
  apart = List.filled_by(5, at => couple(2 * at, 2 * at + 1))
  expect refusal(row, apart[..each(0..=4)]) is none and refusal(row, apart) == :too_many_crosses
  expect refusal(row, [couple(0, 1), couple(0, 2)]) == :too_few_seeds(12, 13)
  expect refusal(row, [couple(0, 1), couple(1, 0)]) == :too_few_seeds(12, 14)
}

// Tries up to five crosses at random among the spared plants, and keeps those that aren't refused.
fn any_crosses(row: [Plant], edit rng: Rng) -> List<Parents> {
  var crosses = List<Parents>(), spared = spared_positions(row)
  for _ in 0..rng.below(6) {
    rng.shuffle(edit spared)
    wanted = crosses + [couple(spared[0], spared[1])]
    if refusal(row, wanted) is none { crosses = wanted }
  }

  crosses
}

test "each hand cross sets two seeds, and the bees begin with the plants that are in none" (
  luck: u64,
) {
  var rng = random.new(luck), positions = List.filled_by(16, at => at)
  rng.shuffle(edit positions)
  spared = positions[..2 + rng.below(15)]
  row = row_sparing(spared, edit rng)
  crosses = any_crosses(row, edit rng)
  seeds = save_seed(row, crosses, edit rng) else panic("no seed")
  expect seeds.size == 16
  expect seeds.filter(seed => seed.is_hand_crossed).filter_map(seed => seed.parents)
    == crosses.flat_map(cross => [cross, cross])

  by_bees = seeds.filter(seed => not seed.is_hand_crossed).filter_map(seed => seed.parents)
  expect by_bees.all(pair => spared.has(pair.father) and pair.father != pair.mother)

  mothers = by_bees.map(pair => Int(pair.mother))
  uncrossed = spared.filter(at => crosses.all(cross => cross.mother != at and cross.father != at))
  expect mothers[..uncrossed.size].sorted() == uncrossed.sorted()
  first_round = mothers.first_items(spared.size)
  expect Set.of(first_round).size == first_round.size and first_round.all(at => spared.has(at))
  for turn in spared.size..mothers.size { expect mothers[turn] == mothers[turn - spared.size] }
}

test "the bees favor no plant for its place in the row, and take fathers from hand crosses too" {
  var rng = random.new(1), counts = Map<Parents, Int>()
  row = row_sparing([0, 3, 4, 9, 15], edit rng)
  for _ in 0..1000 {
    for seed in save_seed(row, [couple(3, 4)], edit rng) else panic("no seed") {
      if not seed.is_hand_crossed { counts.increment(seed.parents else panic("no parents")) }
    }
  }

  // Of 14 turns, the three other plants get three each, and the two that were crossed share five.
  expect counts.size == 20
  for pair, count in counts {
    expect (count - if pair.mother is 3 | 4 { 625 } else { 750 }).abs() < 80
  }
}

test "the seeds of hand crosses aren't twins" (luck: u64) {
  var rng = random.new(luck)
  parent = Plant {
    seed: Seed { genome: Genome { from_mother: [0; 9], from_father: [3; 9] } },
    fate: :spared,
  }

  seeds = cross_by_hand([parent, parent], List.filled(4, couple(0, 1)), edit rng)
  expect Set.of(seeds.map(seed => seed.genome)).size > 5
}
