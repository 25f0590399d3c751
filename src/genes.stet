// The beet's genes, and what they do to a plant that carries them.
//
// Each trait has two visible genes, which add points to it, and one hidden gene, which shields the
// plant from a threat. The softest variant of a hidden gene adds a point too, so a gardener who
// goes only by looks slowly breeds the shields out.
import ./terms

pub table Trait | title: Str {
  flavor        | "Flavor"
  size          | "Size"
  earliness     | "Earliness"
}

pub type Threat = drought | rust | mildew

// A gene's variants are listed from the lowest rank to the highest.
pub table Gene | title: Str | affects: Trait | shields_from: Threat? | variant_names: [Str; 4] {
  sugar        | "Sugar"    | :flavor        | none                  | ["Bland", "Mild", "Sweet", "Honey"]
  aroma        | "Aroma"    | :flavor        | none                  | ["Muddy", "Earthy", "Nutty", "Spiced"]
  leaves       | "Leaves"   | :flavor        | :rust                 | ["Tender", "Smooth", "Waxy", "Bitter"]
  girth        | "Girth"    | :size          | none                  | ["Thin", "Oval", "Round", "Giant"]
  flesh        | "Flesh"    | :size          | none                  | ["Hollow", "Airy", "Firm", "Dense"]
  roots        | "Roots"    | :size          | :drought              | ["Shallow", "Matted", "Forked", "Deep"]
  sprout       | "Sprout"   | :earliness     | none                  | ["Sleepy", "Slow", "Prompt", "Eager"]
  growth       | "Growth"   | :earliness     | none                  | ["Idle", "Steady", "Brisk", "Swift"]
  crown        | "Crown"    | :earliness     | :mildew               | ["Lush", "Soft", "Tough", "Wiry"]
}

pub const gene_count = 9
pub const rank_count = 4
pub const max_score = 14

pub type Rank = Int where 0 <= it < rank_count

pub fn Gene.is_hidden(self) -> Bool { @shields_from is not none }

pub data Variant { gene: Gene, rank: Rank }

pub const all_variants: List<Variant> = Gene.all.flat_map(gene => variants_of(gene))

pub fn variants_of(gene: Gene) -> List<Variant> {
  List.filled_by(rank_count, rank => Variant { gene, rank })
}

pub fn Variant.title(self) -> Str { @gene.variant_names[@rank] }

// What one copy adds to its gene's trait.
pub fn Variant.points(self) -> Int {
  if not @gene.is_hidden() { @rank } else if @rank == 0 { 1 } else { 0 }
}

// What one copy adds to the plant's shield against its gene's threat.
pub fn Variant.shields(self) -> Int {
  if @gene.is_hidden() { max(@rank - 1, 0) } else { 0 }
}

// One copy of every gene, in the order of `Gene.all`.
pub type Strand = [Rank; gene_count]

pub data Genome { from_mother: Strand, from_father: Strand }

pub fn Genome.pair(self, gene: Gene) -> [Variant; 2] {
  [Variant { gene, rank: @from_mother[Int(gene)] }, Variant { gene, rank: @from_father[Int(gene)] }]
}

pub fn Genome.carries(self, variant: Variant) -> Bool {
  @from_mother[Int(variant.gene)] == variant.rank or @from_father[Int(variant.gene)] == variant.rank
}

pub fn Genome.score(self, wanted: Trait) -> Int {
  claim result == terms.points(self, wanted)

  Gene.all
    .filter(gene => gene.affects == wanted)
    .sum(gene => @pair(gene).sum(variant => variant.points()))
}

pub fn Genome.shields(self, threat: Threat) -> Int {
  claim (result > 0) == terms.has_shield(self, threat)

  Gene.all
    .filter(gene => gene.shields_from == threat)
    .sum(gene => @pair(gene).sum(variant => variant.shields()))
}

// A plant is inbred if it has two identical copies of this many genes.
const inbred_at = 6

pub fn Genome.is_inbred(self) -> Bool {
  Gene.all.count(gene => @from_mother[Int(gene)] == @from_father[Int(gene)]) >= inbred_at
}
