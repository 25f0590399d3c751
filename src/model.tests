// A plain version of the game's arithmetic, written from README.md and NOTES.md, to check the
// screens against. It takes only fields and names from the code. If it shared more, one slip would
// change both.
import ./genes { Gene, Threat, Trait }
import ./pages { squeezed }
import ./plant { Plant }
import ./season { Season }
import ./words { plant_name }

// The ranks of the mother's copy and the father's.
pub fn ranks(plant: Plant, gene: Gene) -> List<Int> {
  [plant.seed.genome.from_mother[Int(gene)], plant.seed.genome.from_father[Int(gene)]]
}

pub table hidden_gene(threat: Threat) -> Gene {
  :drought => :roots
  :rust    => :leaves
  :mildew  => :crown
}

pub fn is_hidden(gene: Gene) -> Bool { gene is :leaves | :roots | :crown }

table genes_of(wanted: Trait) -> (Gene, Gene, Gene) {
  :flavor    => (:sugar, :aroma, :leaves)
  :size      => (:girth, :flesh, :roots)
  :earliness => (:sprout, :growth, :crown)
}

pub fn points(plant: Plant, wanted: Trait) -> Int {
  (first, second, hidden) = genes_of(wanted)
  ranks(plant, first).sum()
    + ranks(plant, second).sum()
    + ranks(plant, hidden).count(rank => rank == 0)
}

pub fn shields(plant: Plant, threat: Threat) -> Int {
  ranks(plant, hidden_gene(threat)).sum(rank => [0, 0, 1, 2][rank])
}

// What the screens say that one copy gives.
pub fn effect(gene: Gene, rank: Int) -> Text {
  effects: [Str] = if is_hidden(gene) { ["+1", "", "◆", "◆◆"] } else { ["", "+1", "+2", "+3"] }
  effects[rank]
}

pub fn total(row: [Plant], wanted: Trait) -> Int { row.sum(plant => points(plant, wanted)) }

pub fn shielded(row: [Plant], threat: Threat) -> Int {
  row.count(plant => shields(plant, threat) > 0)
}

pub fn copies(row: [Plant], gene: Gene, rank: Int) -> Int {
  row.sum(plant => ranks(plant, gene).count(held => held == rank))
}

// `looked_at` is the plants of this row that have been under the lens.
pub fn is_revealed(gene: Gene, season: Season, at: Size, looked_at: [Size]) -> Bool {
  not is_hidden(gene)
    or looked_at.has(at)
    or (season.threat is some(threat) and hidden_gene(threat) == gene)
}

// The mark before a revealed variant of the plant at this position.
fn mark(gene: Gene, rank: Int, season: Season, at: Size, looked_at: [Size]) -> Str {
  row = season.plants
  others = List
    .filled_by(16, other => Size(other))
    .filter(other => other != at and ranks(row[other], gene).has(rank))
  spared = others.filter(other => row[other].fate is :spared)
  if not is_revealed(gene, season, at, []) {
    if spared.any(other => looked_at.has(other)) { "" } else { "?" }
  } else if not spared.is_empty() {
    ""
  } else if row[at].fate is :waiting and others.any(other => row[other].fate is :waiting) {
    "•"
  } else {
    "!"
  }
}

// The line for one gene on a card, in the garden or on the crossing page.
pub fn gene_line(gene: Gene, season: Season, at: Size, looked_at: [Size]) -> Text {
  if Threat.all.first_where(threat => hidden_gene(threat) == gene) is some(threat)
      and not is_revealed(gene, season, at, looked_at) {
    return "{gene.title} ? may shield from {threat.name}"
  }

  pair = ranks(season.plants[at], gene).map(rank => {
    "{mark(gene, rank, season, at, looked_at)}{gene.variant_names[rank]} {effect(gene, rank)}"
  })

  squeezed("{gene.title} {pair.join(" ")}")
}

pub const unseen_line = "? You haven't seen this on another spared plant."

// The names of the variants that the row has.
pub fn variants(row: [Plant]) -> Set<Text> {
  Set.of(row.flat_map(plant => {
    Gene.all.flat_map(gene => ranks(plant, gene).map(rank => "{gene.variant_names[rank]}"))
  }))
}

pub fn mean(points_in_row: Int) -> Text { (F64(points_in_row) / 16.0).to_fixed(1) }

pub fn signed_mean(change: Int) -> Text {
  if change < 0 { mean(change) } else { "+{mean(change)}" }
}

// How the screens introduce the plant at this position in a generation's row.
pub fn introduction(row: [Plant], generation: Size, at: Size) -> Text {
  name = plant_name(generation, at)
  parents = row[at].seed.parents else return "{name}, from the library's packet"
  couple = [parents.mother, parents.father].map(parent => plant_name(generation - 1, parent))
  "{name}, child of {couple.join(" and ")}"
}

// The mother's position and the father's, or neither for a plant from the library's packet.
pub fn parents(plant: Plant) -> List<Size> {
  pair = plant.seed.parents else return []
  [pair.mother, pair.father]
}

// During a game: whether the plant is undecided, and waits behind another that's undecided too.
pub fn is_still_to_come(row: [Plant], at: Size) -> Bool {
  row[at].fate is :waiting and row[..at].any(plant => plant.fate is :waiting)
}

pub fn is_inbred(plant: Plant) -> Bool {
  Gene.all.count(gene => ranks(plant, gene)[0] == ranks(plant, gene)[1]) >= 6
}

pub fn health(plant: Plant) -> Str {
  if is_inbred(plant) {
    if plant.is_ailing { "Inbred and ailing" } else { "Inbred and weak" }
  } else {
    if plant.is_ailing { "Ailing" } else { "Thriving" }
  }
}

pub fn meals(plant: Plant) -> Int {
  full = 2 + (2 * points(plant, :size) + points(plant, :flavor)) / 7
  if plant.is_ailing or is_inbred(plant) { (full + 1) / 2 } else { full }
}

// The household's meals in the last of these seasons, worked out from the start of the game.
pub fn food(seasons: [Season]) -> Int {
  var stock = 24 + 12
  for season in seasons {
    stock = (stock - 24).clamp(0, 12)
      + season.plants.filter(plant => plant.fate is :eaten).sum(plant => meals(plant))
  }

  stock
}

pub table year(threat: Threat?) -> Str {
  none           => "a fair year"
  some(:drought) => "a dry year"
  some(:rust)    => "rust blight"
  some(:mildew)  => "mildew blight"
}

pub fn bar(filled: Int, cells: Int) -> Text {
  List.filled_by(cells, at => if at < filled { "■" } else { "·" }).join("")
}
