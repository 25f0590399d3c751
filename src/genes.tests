const lowest = Genome { from_mother: [0; 9], from_father: [0; 9] }
const highest = Genome { from_mother: [3; 9], from_father: [3; 9] }

const mixed = Genome {
  from_mother: [3, 1, 0, 0, 1, 2, 2, 2, 3],
  from_father: [2, 1, 1, 0, 3, 1, 3, 0, 2],
}

test "there are 36 variants, and no two share a name" {
  expect Gene.all.size == gene_count and all_variants.size == 36
  expect Set.of(all_variants.map(variant => "{variant.title()}")).size == 36
}

test "a trait adds up both copies of its genes" {
  expect Trait.all.map(wanted => mixed.score(wanted)) == [8, 4, 7]
}

test "the softest hidden variant adds a point and no shield, and the hardiest the reverse" {
  expect lowest.score(each(Trait.all)) == 2 and lowest.shields(each(Threat.all)) == 0
  expect highest.score(each(Trait.all)) == 12 and highest.shields(each(Threat.all)) == 4
}

test "each threat has its own gene" {
  expect mixed.shields(:rust) == 0 and mixed.shields(:drought) == 1 and mixed.shields(:mildew) == 3
}

test "a plant carries just the variants in its pairs" (genome: Genome, variant: Variant) {
  expect genome.carries(variant) == genome.pair(variant.gene).has(variant)
}

test "a score fits on its scale" (genome: Genome, wanted: Trait) {
  expect 0 <= genome.score(wanted) <= max_score
}

test "six doubled genes make a plant inbred, and five don't" {
  expect Genome { ..lowest, from_father: [0, 0, 0, 0, 0, 0, 1, 1, 1] }.is_inbred()
  expect not Genome { ..lowest, from_father: [0, 0, 0, 0, 0, 1, 1, 1, 1] }.is_inbred()
}
