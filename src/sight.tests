import random
import ./genes { Genome }
import ./plant { Seed }
import ./season { Choice }

const honey = Variant { gene: :sugar, rank: 3 }
const deep = Variant { gene: :roots, rank: 3 }

// Four plants, of which the first and the third have Honey and Deep.
fn small_row(threat: Threat?) -> Season {
  common = Seed { genome: Genome { from_mother: [2; 9], from_father: [2; 9] } }
  rare = Seed { genome: Genome { ..common.genome, from_father: [3, 2, 2, 2, 2, 3, 2, 2, 2] } }
  var rng = random.new(1)
  Season.sow([rare, common, rare, common], threat, 0, edit rng)
}

test "a hidden gene shows only under its own threat, or under the lens" {
  var lens = Lens()
  lens.examine(1)
  expect Gene.all.filter(gene => not is_known(gene, small_row(none), 0, lens))
    == [:leaves, :roots, :crown]
  expect Gene.all.filter(gene => not is_known(gene, small_row(:rust), 0, lens)) == [:roots, :crown]
  expect Gene.all.all(gene => is_known(gene, small_row(none), 1, lens))
}

test "the lens is good for three different plants" {
  var lens = Lens()
  lens.examine(4)
  expect not lens.can_examine(4) and lens.looks_left() == 2
  lens.examine(5)
  lens.examine(9)
  expect not lens.can_examine(10)
}

test "a variant is scarce until a plant that has it is spared" {
  var season = small_row(none)
  expect scarcity(honey, season) == :not_yet_spared
  first_choice = each(Choice.all)
  season.decide(first_choice)
  season.decide(:spare)
  expect scarcity(honey, season) == if first_choice is :eat { some(:last_carrier) } else { none }
}

test "scarcity doesn't give away a hidden gene" {
  expect scarcity(deep, small_row(none)) is none
  expect scarcity(deep, small_row(:drought)) == :not_yet_spared
}

test "only the shields that have been seen on spared plants are counted" {
  var season = small_row(:drought), lens = Lens()
  lens.examine(0)
  lens.examine(1)
  season.decide(:eat)
  season.decide(:spare)
  season.decide(:spare)
  expect Threat.all.map(threat => known_shields(threat, season, lens)) == [2, 1, 1]
}
