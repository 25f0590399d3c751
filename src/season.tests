import ./breeding { borrow_packet }
import ./genes { Genome }

fn sown(threat: Threat?, pantry: Pantry, luck: u64) -> Season {
  var rng = random.new(luck)
  Season.sow(borrow_packet(edit rng), threat, pantry, edit rng)
}

// Each of these plants makes 4 meals.
fn after_eating(count: Int, pantry: Pantry) -> Season {
  seed = Seed { genome: Genome { from_mother: [1; 9], from_father: [2; 9] } }
  var rng = random.new(1)
  var season = Season.sow(List.filled(16, seed), none, pantry, edit rng)
  for _ in 0..count { season.decide(:eat) }
  while season.next_up() is not none { season.decide(:spare) }
  season
}

test "the earliest plants come up first" (luck: u64) {
  expect sown(none, 0, luck).plants.map(plant => -plant.seed.genome.score(:earliness)).is_sorted()
}

test "each living plant comes up once, in order, and the dead never do" (luck: u64) {
  var season = sown(:rust, 0, luck)
  for at, plant in copy season.plants {
    if plant.fate is :died { continue }
    expect season.next_up() == at
    season.decide(:spare)
  }

  expect season.next_up() is none and season.food() == 0
}

test "the household is hungry below 24 meals" {
  expect after_eating(5, 3).food() == 23 and after_eating(5, 3).is_hungry()
  expect not after_eating(5, 4).is_hungry()
}

test "up to 12 spare meals keep, and a shortfall isn't carried over" {
  expect after_eating(0, 5).leftovers() == 0
  expect after_eating(6, 5).leftovers() == 5
  expect after_eating(14, 5).leftovers() == 12
}
