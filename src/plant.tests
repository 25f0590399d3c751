import ./model

// Its roots are Deep and Shallow, its leaves Waxy and Smooth, and its crown Soft and Lush. Its
// flavor is 6, its size 7 and its earliness 7.
const sample = Seed {
  genome: Genome {
    from_mother: [1, 1, 2, 1, 1, 3, 1, 1, 1],
    from_father: [2, 2, 1, 2, 2, 0, 2, 2, 0],
  },
}

fn deaths_in_a_thousand(seed: Seed, threat: Threat?) -> Int {
  var rng = random.new(1)
  List.filled_by(1000, _ => sprout(seed, threat, edit rng)).count(plant => plant.fate is :died)
}

test "a fair year harms nobody" (seed: Seed, luck: u8) {
  var rng = random.new(luck)
  expect sprout(seed, none, edit rng) == Plant { seed, is_ailing: false, fate: :waiting }
}

test "two shields keep a plant well, and one keeps it alive" {
  var rng = random.new(1)
  expect not sprout(sample, :drought, edit rng).is_ailing
  expect sprout(sample, :rust, edit rng).is_ailing
  expect deaths_in_a_thousand(sample, each(Threat.drought, Threat.rust)) == 0
}

test "without a shield, an early plant has the better chance" {
  var early = copy sample
  early.genome.from_mother = [1, 1, 2, 1, 1, 3, 3, 3, 1]
  expect early.genome.score(:earliness) == 11
  expect 600 < deaths_in_a_thousand(sample, :mildew) < 700
  expect 400 < deaths_in_a_thousand(early, :mildew) < 500
}

test "an ailing or inbred plant makes half the meals" {
  expect Plant { seed: sample }.meals() == 4
  expect Plant { seed: sample, is_ailing: true }.meals() == 2

  // Its flavor and size of 12 would make 7.
  inbred = Seed { genome: Genome { from_mother: [3; 9], from_father: [3; 9] } }
  expect Plant { seed: inbred }.meals() == 4
}

test "every plant is worth eating" (plant: Plant) { expect 1 <= plant.meals() <= 8 }

test "a plant makes the meals that NOTES.md says" (plant: Plant) {
  expect plant.meals() == model.meals(plant)
}
