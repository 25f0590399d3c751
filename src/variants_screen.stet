// The family chart's second page: how common every variant was in each generation.
import extra/tui { Frame, Style }
import ./breeding { packet_size }
import ./game { Game }
import ./genes { Gene, Variant, variants_of }
import ./history { copies }
import ./paint { bad, muted, plain, run }
import ./season { Season }
import ./words { effect }

const all_copies = 2 * packet_size
const heights: [Str] = ["▁", "▂", "▃", "▄", "▅", "▆", "▇", "█"]

pub fn draw(edit page: Frame, game: Game) {
  paint.heading(edit page, "Every variant, season by season", "Packet {game.packet_number}")
  paint.rule(edit page, 1)
  for gene in Gene.all {
    row = 2 + 2 * Int(gene)
    page.put(1, row, gene.title, Style { ..paint.trait_style(gene.affects), bold: true })
    page.put(1, row + 1, if gene.shields_from is some(threat) { threat.name } else { "" }, muted)
    for variant in variants_of(gene) {
      draw_variant(edit page, 12 + 17 * variant.rank, row, variant, game.seasons)
    }
  }

  paint.rule(edit page, 20)
  page.put(1, 21, "Each bar is one generation, and shows the variant's share of its gene.", muted)
}

fn draw_variant(edit page: Frame, column: Int, row: Int, variant: Variant, seasons: [Season]) {
  counts = seasons.map(season => copies(season, variant))
  left = counts[counts.size - 1]
  page.put_row(column, row, [
    run(variant.title(), if left == 0 { bad } else { plain }),
    run(" {effect(variant)}", muted),
  ])
  page.put_row(column, row + 1, [
    run(sparkline(counts), paint.trait_style(variant.gene.affects)),
    if left == 0 { run(" lost", bad) } else { run(" {100 * left / all_copies}%") },
  ])
}

// A single copy is enough for a bar, so a dot always means that the variant is gone.
fn sparkline(counts: [Int]) -> Text {
  counts
    .map(count => if count == 0 { "·" } else { heights[(count - 1) * heights.size / all_copies] })
    .join("")
}

expect sparkline([32, 29, 28, 8, 5, 4, 1, 0]) == "██▇▂▂▁▁·"
