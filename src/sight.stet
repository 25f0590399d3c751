// What the gardener can tell about a plant's genes while the game is on.
import ./genes { Gene, Threat, Variant }
import ./plant { Fate }
import ./season { Season }

const looks_per_season = 3

// A hand lens, which shows all of one plant's hidden genes. Each season has a new one.
pub type Lens { examined: List<Size> = [] }
  claim @examined.size <= looks_per_season

pub fn Lens.new() -> Lens { Lens {} }

pub spec fn Lens.is_unused(self) -> Bool { @examined.is_empty() }

pub fn Lens.looks_left(self) -> Int { looks_per_season - @examined.size }

pub fn Lens.can_examine(self, at: Size) -> Bool { @looks_left() > 0 and not @examined.has(at) }

pub fn Lens.examine(edit self, at: Size) {
  require @can_examine(at)

  claim @examined == old @examined + [at]

  @examined.push(at)
}

// Whether the gardener may see this gene in every plant, in a year that has this threat. This is
// for claims, so keep it apart from the code below.
pub spec fn is_plain_to_see(gene: Gene, threat: Threat?) -> Bool {
  match gene {
    :roots => threat == :drought
    :leaves => threat == :rust
    :crown => threat == :mildew
    :sugar | :aroma | :girth | :flesh | :sprout | :growth => true
  }
}

// Whether the gardener may see this gene in the plant at this position.
pub spec fn is_revealed(gene: Gene, threat: Threat?, at: Int, lens: Lens) -> Bool {
  is_plain_to_see(gene, threat) or any looked_at in lens.examined { looked_at == at }
}

// Whether the gardener has been shown this variant in a spared plant, besides the one at `at`.
spec fn is_known_to_be_spared(variant: Variant, season: Season, at: Int, lens: Lens) -> Bool {
  any other, plant in season.plants {
    other != at
      and plant.fate is :spared
      and is_revealed(variant.gene, season.threat, other, lens)
      and plant.seed.genome.carries(variant)
  }
}

// Whether this sign may go before a variant of the plant at this position. It has to be a blank
// just when the variant is known to be safe. Otherwise only a gene that's plain to see may have a
// sign other than "?", so no sign depends on a gene that's still hidden.
pub spec fn is_honest_sign(
  sign: Str,
  variant: Variant,
  season: Season,
  at: Int,
  lens: Lens,
) -> Bool {
  (sign == " ") == is_known_to_be_spared(variant, season, at, lens)
    and (sign == " " or (sign == "?") != is_plain_to_see(variant.gene, season.threat))
}

// A threat gives away the gene that shields from it, in every plant of that season.
pub fn is_on_show(gene: Gene, season: Season) -> Bool {
  not gene.is_hidden() or gene.shields_from == season.threat
}

pub fn is_known(gene: Gene, season: Season, at: Size, lens: Lens) -> Bool {
  claim result == is_revealed(gene, season.threat, at, lens)

  is_on_show(gene, season) or lens.examined.has(at)
}

// How many spared plants are known to have a shield from this threat.
pub fn known_shields(threat: Threat, season: Season, lens: Lens) -> Size {
  gene = Gene.all.first_where(gene => gene.shields_from == threat) else panic("no gene shields")
  List.filled_by(season.plants.size, at => at).count(at => {
    plant = season.plants[at]
    plant.fate is :spared
      and is_known(gene, season, at, lens)
      and plant.seed.genome.shields(threat) > 0
  })
}

pub type Scarcity =
  // No spared plant has the variant, but one that's still in the ground does.
  | not_yet_spared
  // If this plant is eaten, the variant dies out.
  | last_carrier

// For a variant of the plant that's up. It's none if a spared plant has the variant, or if the
// answer would give away other plants' hidden genes.
pub fn scarcity(variant: Variant, season: Season) -> Scarcity? {
  claim result is none or is_plain_to_see(variant.gene, season.threat)

  if not is_on_show(variant.gene, season) or carriers(variant, season, :spared) > 0 { return none }
  if carriers(variant, season, :waiting) > 1 { :not_yet_spared } else { :last_carrier }
}

// For a variant of a spared plant: whether no other spared plant has it. It's false if the answer
// would give away other plants' hidden genes.
pub fn has_one_spared_carrier(variant: Variant, season: Season) -> Bool {
  claim not result or is_plain_to_see(variant.gene, season.threat)

  is_on_show(variant.gene, season) and carriers(variant, season, :spared) == 1
}

// For a variant that's known in the plant at this position: whether it's known only through the
// lens, which hasn't shown it in another spared plant.
pub fn is_unseen_elsewhere(variant: Variant, season: Season, at: Size, lens: Lens) -> Bool {
  not is_on_show(variant.gene, season) and not lens.examined.any(other => {
    other != at and season.is_spared(other) and season.plants[other].seed.genome.carries(variant)
  })
}

fn carriers(variant: Variant, season: Season, fate: Fate) -> Size {
  season.plants.count(plant => plant.fate == fate and plant.seed.genome.carries(variant))
}
