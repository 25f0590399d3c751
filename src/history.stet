// What changed between generations, and who descends from whom.
import ./genes { Variant, all_variants }
import ./season { Season }
import ./terms

pub fn lost_between(earlier: Season, later: Season) -> List<Variant> {
  claim every variant in result { earlier.has(variant) and not later.has(variant) }
  claim every variant in all_variants {
    if earlier.has(variant) and not later.has(variant) { result.has(variant) }
  }

  // None is counted twice.
  claim every variant in result { result.count(other => other == variant) == 1 }

  all_variants.filter(variant => earlier.has(variant) and not later.has(variant))
}

// How many copies of the variant the season's plants have between them.
pub fn copies(season: Season, variant: Variant) -> Int {
  claim result == terms.copies_in(season.plants, Int(variant.gene), variant.rank)

  season.plants.sum(plant => plant.seed.genome.pair(variant.gene).count(held => held == variant))
}

// A plant's place on the family chart. The borrowed packet is generation 0.
pub data Place { generation: Size, at: Size }

fn parents_of(seasons: [Season], child: Place) -> List<Place> {
  parents = seasons[child.generation].plants[child.at].seed.parents else return []
  generation = child.generation - 1
  [Place { generation, at: parents.mother }, Place { generation, at: parents.father }]
}

pub data Link { parent: Place, child: Place }

// Every link from the chosen plant up to its ancestors, and down to its descendants.
pub fn family_links(seasons: [Season], chosen: Place) -> List<Link> {
  var links = List<Link>(), ancestors = Set.of([chosen]), descendants = Set.of([chosen])
  for generation in reverse 0..=chosen.generation {
    for at in 0..seasons[generation].plants.size {
      child = Place { generation, at }
      if not ancestors.has(child) { continue }
      for parent in parents_of(seasons, child) {
        ancestors.add(parent)
        links.push(Link { parent, child })
      }
    }
  }

  for generation in chosen.generation + 1..seasons.size {
    for at in 0..seasons[generation].plants.size {
      child = Place { generation, at }
      for parent in parents_of(seasons, child) {
        if not descendants.has(parent) { continue }
        descendants.add(child)
        links.push(Link { parent, child })
      }
    }
  }

  links
}
