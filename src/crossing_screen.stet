// The page on which the gardener looks over the spared plants, and crosses them by hand.
import extra/tui { Frame }
import ./breeding { Refusal, max_crosses, seeds_left_to_bees, spared_positions }
import ./card { card_column }
import ./game { Game, season_count, season_number }
import ./genes { Trait, Variant }
import ./paint { bad, blossom, caution, muted, plain, run, strong }
import ./pairing { Pairing }
import ./plant { Kinship, Seed, kinship }
import ./season { Season }
import ./sight { Lens, is_honest_sign, is_revealed_in_plant_spec }
import ./words { cross_name, effect, listed, plant_name }

// The plant at this position has the variant, and the weather or the lens has revealed it.
spec fn may_show(variant: Variant, season: Season, at: Size, lens: Lens) -> Bool {
  season.plants.get(at) is some(plant)
    and plant.seed.genome.carries(variant)
    and is_revealed_in_plant_spec(variant.gene, season.threat, at, lens)
}

pub fn draw(edit page: Frame, game: Game, pairing: Pairing, lens: Lens) {
  // The page never names a variant that's still hidden, or says what it gives.
  claim before Variant.title(variant) { may_show(variant, game.current(), pairing.shown, lens) }
  claim before effect(variant) { may_show(variant, game.current(), pairing.shown, lens) }

  // A variant looks safe just when the gardener has seen it on another spared plant.
  claim before card.draw_variant(variant: variant, sign: sign) {
    if game.current().is_spared(pairing.shown) {
      is_honest_sign(sign, variant, game.current(), pairing.shown, lens)
    }
  }

  spared = spared_positions(game.current().plants)
  paint.heading(
    edit page,
    "Season {season_number(game.generation())} of {season_count}: crossing by hand",
    "Flower {spared.count(at => at <= pairing.shown)} of {spared.size}",
  )
  page.put(1, 1, "Left and Right move along the flowers. f opens the chart.", muted)
  looks = lens.looks_left().with_noun("look", "looks")
  paint.put_right(edit page, paint.page_columns - 1, 1, "Lens: {looks} left", plain)
  paint.rule(edit page, 2)
  card.draw(edit page, game, pairing.shown, lens)
  paint.rule(edit page, 17)
  draw_crosses(edit page, game)
  draw_pairing(edit page, game, pairing)
}

fn draw_crosses(edit page: Frame, game: Game) {
  crosses = game.current().crosses
  page.put(1, 18, "Crosses: {crosses.size} of {max_crosses}", strong)
  for at, cross in crosses {
    page.put(1, 19 + at, cross_name(game.generation(), cross), plain)
  }

  page.put(card_column, 18, "{seeds_left_to_bees(crosses)} seeds are left to the bees.", plain)
}

fn draw_pairing(edit page: Frame, game: Game, pairing: Pairing) {
  mother = pairing.mother else return page.put(card_column, 19, "No mother is picked.", muted)
  picked = run("The mother is {plant_name(game.generation(), mother)}.", blossom)
  if pairing.shown == mother { return page.put_row(card_column, 19, [picked]) }

  row = game.current().plants
  (one, other) = (row[mother].seed, row[pairing.shown].seed)
  page.put_row(card_column, 19, [picked, run(kinship_note(kinship(one, other)), caution)])
  page.put(card_column, 20, expectation(one, other), plain)
  if pairing.refusal is some(reason) {
    width = paint.page_columns - 1 - card_column
    paint.paragraph(edit page, card_column, 21, width, [run(explanation(reason), bad)])
  }
}

table kinship_note(kin: Kinship?) -> Str {
  none                 => ""
  some(:siblings)      => " These two are siblings."
  some(:half_siblings) => " These two are half siblings."
}

// This goes only by the traits on the two cards, so it gives no gene away.
fn expectation(mother: Seed, father: Seed) -> Text {
  traits = Trait.all.map(wanted => {
    total = mother.genome.score(wanted) + father.genome.score(wanted)
    "{wanted.name} {(F64(total) / 2.0).to_fixed(1)}"
  })

  "Expect {listed(traits)}."
}

fn explanation(reason: Refusal) -> Text {
  match reason {
    :too_many_crosses => "Refused: you may make only {max_crosses} crosses a season."
    :too_few_seeds(seeds, plants) => {
      "Refused: that would leave the bees {seeds} seeds for {plants} plants that are in no hand cross."
    }
  }
}
