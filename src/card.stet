// One plant of this season's row, in rows 3 to 16: its picture, its traits and its known genes.
import extra/tui { Frame, Style }
import ./game { Game }
import ./genes { Gene, Trait, Variant, max_score }
import ./marks { Legend, mark_of }
import ./paint { bar, caution, good, muted, run, strong }
import ./plant { Plant }
import ./portrait
import ./season { Season }
import ./sight { Lens, is_revealed_in_plant }
import ./verdict { total_score }
import ./words { average, effect, parentage, plant_name }

pub const card_column = 26
pub const gene_column = 45

pub fn draw(edit page: Frame, game: Game, at: Size, lens: Lens) {
  generation = game.generation()
  season = game.current()
  plant = season.plants[at]
  portrait.draw(edit page, 1, 3, plant, season.threat)
  name = plant_name(generation, at)
  page.put_row(card_column, 3, [
    run(name, strong),
    run(", {parentage(generation, plant)}"),
    run(if plant.seed.is_hand_crossed { ", hand-crossed" } else { "" }),
  ])
  meals = plant.meals().with_noun("meal", "meals")
  page.put_row(card_column, 4, [
    run(condition(plant), if plant.is_weak() { caution } else { good }),
    run(if plant.fate is :waiting { " It would make {meals}." } else { "" }),
  ])

  for wanted in Trait.all {
    row = 6 + 3 * Int(wanted)
    style = paint.trait_style(wanted)
    score = plant.seed.genome.score(wanted)
    page.put(card_column, row, "{wanted.title} {score}", Style { ..style, bold: true })
    page.put_row(card_column, row + 1, bar(score, max_score, style))
    page.put(card_column, row + 2, "average {average(total_score(season, wanted))}", muted)
  }

  draw_genes(edit page, season, at, lens)
}

fn condition(plant: Plant) -> Str {
  match (plant.is_ailing, plant.seed.genome.is_inbred()) {
    (false, false) => "Thriving."
    (true, false) => "Ailing."
    (false, true) => "Inbred and weak."
    (true, true) => "Inbred and ailing."
  }
}

// The genes with their marks, and under them the lines that explain the marks.
fn draw_genes(edit page: Frame, season: Season, at: Size, lens: Lens) {
  var legend = Legend()
  for gene in Gene.all {
    row = 6 + Int(gene)
    page.put(gene_column, row, gene.title, paint.trait_style(gene.affects))
    if gene.shields_from is some(threat) and not is_revealed_in_plant(gene, season, at, lens) {
      page.put(gene_column + 9, row, "? may shield from {threat.name}", muted)
      continue
    }

    for side, variant in season.plants[at].seed.genome.pair(gene) {
      mark = mark_of(variant, season, at, lens)
      draw_variant(edit page, gene_column + 8 + 13 * side, row, variant, mark.sign, mark.style)
      legend.add(variant, mark)
    }
  }

  if legend.upper_line() is some(line) { page.put_row(card_column, 15, [line]) }
  if legend.lower_line() is some(line) { page.put_row(card_column, 16, [line]) }
}

fn draw_variant(
  edit page: Frame,
  column: Int,
  row: Int,
  variant: Variant,
  sign: Str,
  style: Style,
) {
  page.put(column, row, "{sign}{variant.title()}", style)
  page.put(column + 9, row, effect(variant), muted)
}
