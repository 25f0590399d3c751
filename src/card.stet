// One plant of this season's row, in rows 3 to 16: its picture, its traits and its known genes.
import extra/tui { Frame, Style }
import ./game { Game }
import ./genes { Gene, Trait, Variant, max_score }
import ./paint { bar, caution, good, muted, run, strong }
import ./plant { Plant }
import ./portrait
import ./season { Season }
import ./sight { Lens, is_known, is_unseen_elsewhere }
import ./verdict { total_score }
import ./words { average, effect, parentage, plant_name }

pub const card_column = 26
pub const gene_column = 45

pub fn draw(edit page: Frame, game: Game, at: Size) {
  generation = game.seasons.size - 1
  season = game.current()
  plant = season.plants[at]
  portrait.draw(edit page, 1, 3, plant, season.threat)
  name = plant_name(generation, at)
  page.put_row(card_column, 3, [
    run(name, strong),
    run(", {parentage(generation, plant)}"),
    run(if plant.seed.is_hand_crossed { ", hand-crossed" } else { "" }),
  ])
  meals = plant.meals().with_noun("meal", "meals")
  page.put_row(card_column, 4, [
    run(condition(plant), if plant.is_weak() { caution } else { good }),
    run(if plant.fate is :waiting { " It would make {meals}." } else { "" }),
  ])

  for wanted in Trait.all {
    row = 6 + 3 * Int(wanted)
    style = paint.trait_style(wanted)
    score = plant.seed.genome.score(wanted)
    page.put(card_column, row, "{wanted.title} {score}", Style { ..style, bold: true })
    page.put_row(card_column, row + 1, bar(score, max_score, style))
    page.put(card_column, row + 2, "average {average(total_score(season, wanted))}", muted)
  }
}

fn condition(plant: Plant) -> Str {
  match (plant.is_ailing, plant.seed.genome.is_inbred()) {
    (false, false) => "Thriving."
    (true, false) => "Ailing."
    (false, true) => "Inbred and weak."
    (true, true) => "Inbred and ailing."
  }
}

// `mark` gives the sign that goes before a variant, and the style for both. The lens's own mark is
// the same on every page, so it's added here, and explained in row 15. Row 16 is left for the
// others.
pub fn draw_genes(
  edit page: Frame,
  season: Season,
  at: Size,
  lens: Lens,
  mark: fn(Variant) -> (Str, Style),
) {
  var has_any_unseen = false
  for gene in Gene.all {
    row = 6 + Int(gene)
    page.put(gene_column, row, gene.title, paint.trait_style(gene.affects))
    if gene.shields_from is some(threat) and not is_known(gene, season, at, lens) {
      page.put(gene_column + 9, row, "? may shield from {threat.name}", muted)
      continue
    }

    for side, variant in season.plants[at].seed.genome.pair(gene) {
      is_unseen = is_unseen_elsewhere(variant, season, at, lens)
      if is_unseen { has_any_unseen = true }
      (sign, style) = if is_unseen { ("?", caution) } else { mark(variant) }
      draw_variant(edit page, gene_column + 8 + 13 * side, row, variant, sign, style)
    }
  }

  if has_any_unseen {
    page.put(card_column, 15, "? You haven't seen this on another spared plant.", caution)
  }
}

fn draw_variant(
  edit page: Frame,
  column: Int,
  row: Int,
  variant: Variant,
  sign: Str,
  style: Style,
) {
  page.put(column, row, "{sign}{variant.title()}", style)
  page.put(column + 9, row, effect(variant), muted)
}
