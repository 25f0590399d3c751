// The family chart's second page: how common every variant was in each generation.
import extra/tui { Frame, Style }
import ./breeding { packet_size }
import ./game { Game, season_number }
import ./genes { Gene, Variant, variants_of }
import ./history { copies }
import ./paint { bad, muted, plain, run }
import ./season { Season }
import ./sight { is_count_revealed, is_revealed_in_row_spec }
import ./words { effect }

const all_copies = 2 * packet_size
const heights: [Str] = ["▁", "▂", "▃", "▄", "▅", "▆", "▇", "█"]

// The variant is visible, or some season's weather has revealed it in a plant.
spec fn may_show(variant: Variant, game: Game) -> Bool {
  is_revealed_in_row_spec(variant.gene, none) or any season in game.seasons {
    is_revealed_in_row_spec(variant.gene, season.threat) and season.has(variant)
  }
}

pub fn draw(edit page: Frame, game: Game) {
  // During a game, the page never names a variant that's still hidden, or says what it gives.
  claim before Variant.title(variant) { game.is_over() or may_show(variant, game) }
  claim before effect(variant) { game.is_over() or may_show(variant, game) }

  // Nor does it count one in a season that kept it hidden.
  claim before copies(season, variant) {
    game.is_over() or is_revealed_in_row_spec(variant.gene, season.threat)
  }

  paint.heading(edit page, "Every variant, season by season", "Packet {game.packet_number}")
  paint.rule(edit page, 1)
  for gene in Gene.all {
    row = 2 + 2 * Int(gene)
    page.put(1, row, gene.title, Style { ..paint.trait_style(gene.affects), bold: true })
    page.put(1, row + 1, if gene.shields_from is some(threat) { threat.name } else { "" }, muted)
    for variant in variants_of(gene) {
      draw_variant(edit page, 12 + 17 * variant.rank, row, variant, game)
    }
  }

  paint.rule(edit page, 20)
  page.put(1, 21, "Each bar is one generation, and shows the variant's share of its gene.", muted)
  if not game.is_over() {
    page.put(1, 22, "A hidden variant has a ? for each season whose weather didn't show it.", muted)
  } else if game.has_strain_ended() {
    number = season_number(game.generation())
    page.put(1, 22, "The strain ended in season {number}, and none of these variants went on.", bad)
  }
}

fn known_copies(game: Game, season: Season, variant: Variant) -> Int? {
  if is_count_revealed(variant, game, season) { copies(season, variant) } else { none }
}

fn draw_variant(edit page: Frame, column: Int, row: Int, variant: Variant, game: Game) {
  counts = game.seasons.map(season => known_copies(game, season, variant))
  if counts.all(count => count is none) { return page.put(column, row, "?", muted) }

  left = counts[game.generation()]
  page.put_row(column, row, [
    run(variant.title(), if left == 0 { bad } else { plain }),
    run(" {effect(variant)}", muted),
  ])
  page.put_row(column, row + 1, [
    run(sparkline(counts), paint.trait_style(variant.gene.affects)),
    match left {
      none => run("")
      some(0) => run(" lost", bad)
      some(count) => run(" {(100.0 * F64(count) / F64(all_copies)).to_fixed(0)}%")
    },
  ])
}

// A single copy is enough for a bar, so a dot always means that the variant is gone.
table bar(known: Int?) -> Str {
  none        => "?"
  some(0)     => "·"
  some(count) => heights[(count - 1) * heights.size / all_copies]
}

fn sparkline(counts: [Int?]) -> Text { counts.map(count => bar(count)).join("") }

expect sparkline([32, 29, 28, 8, 5, 4, 1, 0, none]) == "██▇▂▂▁▁·?"
