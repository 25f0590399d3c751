// Which mark goes before each variant on a plant's card, and which lines explain the marks.
import extra/tui { Run, Style }
import ./genes { Variant }
import ./paint { bad, caution, plain, run }
import ./season { Season }
import ./sight { Lens, is_revealed_in_row, is_revealed_in_row_spec, is_seen_on_another_spared }
import ./words { listed }

pub table Mark        | sign: Str | style: Style {
  safe                | " "       | plain
  unseen_elsewhere    | "?"       | caution
  only_spared_carrier | "!"       | Style { ..caution, bold: true }
  not_yet_spared      | "•"       | caution
  last_carrier        | "!"       | Style { ..bad, bold: true }
}

// For a revealed variant of the plant at this position, which is up in the garden or spared on the
// crossing page.
pub fn mark_of(variant: Variant, season: Season, at: Size, lens: Lens) -> Mark {
  // The other marks say what the rest of the row carries, which mustn't give away a hidden gene.
  claim result is :safe | :unseen_elsewhere or is_revealed_in_row_spec(variant.gene, season.threat)

  if is_seen_on_another_spared(variant, season, at, lens) { return :safe }
  if not is_revealed_in_row(variant.gene, season) { return :unseen_elsewhere }
  if season.is_spared(at) { return :only_spared_carrier }

  // The plant that's up is one of these.
  undecided_carriers = season.plants.count(plant => {
    plant.fate is :waiting and plant.seed.genome.carries(variant)
  })

  if undecided_carriers > 1 { :not_yet_spared } else { :last_carrier }
}

// The marks that one card has, which is all that its lines need to know.
pub type Legend { marks: List<Mark> = [], last_variants: List<Text> = [] }

pub fn Legend.new() -> Legend { Legend {} }

pub fn Legend.add(edit self, variant: Variant, mark: Mark) {
  @marks.push_unique(mark)
  if mark is :last_carrier { @last_variants.push_unique(variant.title()) }
}

// The upper line explains a `?`.
pub fn Legend.upper_line(self) -> Run? {
  if not @marks.has(:unseen_elsewhere) { return none }
  run("? You haven't seen this on another spared plant.", caution)
}

// The lower line explains a `!`, or else a `•`.
pub fn Legend.lower_line(self) -> Run? {
  if @marks.has(:last_carrier) {
    count = @last_variants.size
    names = if count > 2 { "{count} variants" } else { listed(@last_variants) }
    run("! Eat it and you lose {names} for good.", bad)
  } else if @marks.has(:only_spared_carrier) {
    run("! No other spared plant has this.", caution)
  } else if @marks.has(:not_yet_spared) {
    run("• None of your spared plants has this yet.", caution)
  } else {
    none
  }
}
