// What the gardener can tell about the plants and their genes, in the garden and on the chart.
//
// A function named `x_spec` states the rule for claims, and `x` is the code that's proved to agree
// with it. Keep the two apart, or one slip would change both.
import ./game { Game }
import ./genes { Gene, Threat, Variant }
import ./history { Place }
import ./season { Season }

const looks_per_season = 3

// A hand lens, which shows all of one plant's hidden genes. Each season has a new one.
pub type Lens { examined: List<Size> = [] }
  claim @examined.size <= looks_per_season

pub fn Lens.new() -> Lens { Lens {} }

pub spec fn Lens.is_unused(self) -> Bool { @examined.is_empty() }

pub fn Lens.looks_left(self) -> Int { looks_per_season - @examined.size }

pub fn Lens.can_examine(self, at: Size) -> Bool { @looks_left() > 0 and not @examined.has(at) }

pub fn Lens.examine(edit self, at: Size) {
  require @can_examine(at)

  claim @examined == old @examined + [at]

  @examined.push(at)
}

// Whether the gardener may see this gene in every plant, in a year that has this threat.
pub spec fn is_revealed_in_row_spec(gene: Gene, threat: Threat?) -> Bool {
  match gene {
    :roots => threat == :drought
    :leaves => threat == :rust
    :crown => threat == :mildew
    :sugar | :aroma | :girth | :flesh | :sprout | :growth => true
  }
}

// Whether the gardener may see this gene in the plant at this position.
pub spec fn is_revealed_in_plant_spec(gene: Gene, threat: Threat?, at: Int, lens: Lens) -> Bool {
  is_revealed_in_row_spec(gene, threat) or any looked_at in lens.examined { looked_at == at }
}

// Whether the gardener has been shown this variant in a spared plant, besides the one at `at`.
spec fn is_seen_on_another_spared_spec(
  variant: Variant,
  season: Season,
  at: Int,
  lens: Lens,
) -> Bool {
  any other, plant in season.plants {
    other != at
      and plant.fate is :spared
      and is_revealed_in_plant_spec(variant.gene, season.threat, other, lens)
      and plant.seed.genome.carries(variant)
  }
}

// Whether this sign may go before a variant of the plant at this position. It has to be a blank
// just when the variant is known to be safe. Otherwise only a gene that's revealed in the whole row
// may have a sign other than "?", so no sign depends on a gene that's still hidden.
pub spec fn is_honest_sign(
  sign: Str,
  variant: Variant,
  season: Season,
  at: Int,
  lens: Lens,
) -> Bool {
  (sign == " ") == is_seen_on_another_spared_spec(variant, season, at, lens)
    and (sign == " " or (sign == "?") != is_revealed_in_row_spec(variant.gene, season.threat))
}

// A threat gives away the gene that shields from it, in every plant of that season.
pub fn is_revealed_in_row(gene: Gene, season: Season) -> Bool {
  claim result == is_revealed_in_row_spec(gene, season.threat)

  not gene.is_hidden() or gene.shields_from == season.threat
}

// The lens shows the rest, in the plants that it has been used on.
pub fn is_revealed_in_plant(gene: Gene, season: Season, at: Size, lens: Lens) -> Bool {
  claim result == is_revealed_in_plant_spec(gene, season.threat, at, lens)

  is_revealed_in_row(gene, season) or lens.examined.has(at)
}

// The chart shows every gene once the game is over. Until then, the lens counts only in this
// season's row, since it knows a plant by its position there.
pub fn is_revealed_on_chart(gene: Gene, game: Game, place: Place, lens: Lens) -> Bool {
  if game.is_over() { return true }
  season = game.seasons[place.generation]
  if place.generation == game.generation() {
    is_revealed_in_plant(gene, season, place.at, lens)
  } else {
    is_revealed_in_row(gene, season)
  }
}

// Whether the chart may say how many copies of the variant this season had. Until the game is over,
// the weather has to have shown a hidden one in some plant, so it's never called lost.
pub fn is_count_revealed(variant: Variant, game: Game, season: Season) -> Bool {
  game.is_over()
    or not variant.gene.is_hidden()
    or (is_revealed_in_row(variant.gene, season) and season.has(variant))
}

// The chart keeps such a plant's parents, traits and genes to itself.
pub fn is_yet_to_come_up(game: Game, place: Place) -> Bool {
  game.stage() is :choosing(up)
    and place.at != up
    and game.seasons[place.generation].plants[place.at].fate is :waiting
}

// How many spared plants are known to have a shield from this threat.
pub fn known_shields(threat: Threat, season: Season, lens: Lens) -> Size {
  gene = Gene.all.first_where(gene => gene.shields_from == threat) else panic("no gene shields")
  List.filled_by(season.plants.size, at => at).count(at => {
    plant = season.plants[at]
    plant.fate is :spared
      and is_revealed_in_plant(gene, season, at, lens)
      and plant.seed.genome.shields(threat) > 0
  })
}

// Whether the gardener has been shown this variant in a spared plant, besides the one at `at`.
pub fn is_seen_on_another_spared(variant: Variant, season: Season, at: Size, lens: Lens) -> Bool {
  claim result == is_seen_on_another_spared_spec(variant, season, at, lens)

  for other, plant in season.plants {
    if other == at or plant.fate is not :spared { continue }
    if plant.seed.genome.carries(variant)
        and is_revealed_in_plant(variant.gene, season, other, lens) {
      return true
    }
  }

  false
}
