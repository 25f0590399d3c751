// The page on which the gardener looks over the spared plants, and crosses them by hand.
import extra/tui { Frame, Style }
import ./breeding { spared_positions }
import ./card { card_column }
import ./game { Game, season_count }
import ./genes { Gene }
import ./paint { caution, muted, plain }
import ./pairing { Pairing }
import ./season { Season }
import ./sight { Lens, has_one_spared_carrier }

pub fn draw(edit page: Frame, game: Game, pairing: Pairing, lens: Lens) {
  season = game.current()
  spared = spared_positions(season.plants)
  paint.heading(
    edit page,
    "Season {game.seasons.size} of {season_count}: crossing by hand",
    "Flower {spared.count(at => at <= pairing.shown)} of {spared.size}",
  )
  page.put(1, 1, "Left and Right move along the plants that you spared.", muted)
  paint.rule(edit page, 2)
  card.draw(edit page, game, pairing.shown)
  draw_genes(edit page, season, pairing.shown, lens)
  paint.rule(edit page, 17)
}

table mark(is_only_carrier: Bool) -> (Str, Style) {
  true  => ("!", Style { ..caution, bold: true })
  false => (" ", plain)
}

fn draw_genes(edit page: Frame, season: Season, at: Size, lens: Lens) {
  card.draw_genes(edit page, season, at, lens, variant => {
    mark(has_one_spared_carrier(variant, season))
  })

  genome = season.plants[at].seed.genome
  if Gene.all.any(
    gene => genome.pair(gene).any(variant => has_one_spared_carrier(variant, season))
  ) {
    page.put(card_column, 16, "! No other spared plant has this.", caution)
  }
}
