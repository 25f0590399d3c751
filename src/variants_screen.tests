import ./gardeners { keep_best, neglected_game, play, random_game, watch_game_in_progress }
import ./model
import ./pages { drawn, read_rows }
import ./season { Choice }

// A bar rises by an eighth for every four of the 32 copies, or part of four.
fn expected_bar(count: Int) -> Str {
  ["·", "▁", "▂", "▃", "▄", "▅", "▆", "▇", "█"][count.ceil_div(4)]
}

test "each variant has its share in every generation, and its percentage in the last" (
  number: u16,
) {
  // The second of these games loses many variants, and the third ends early.
  games = [
    random_game(number),
    play(number, (game, at) => keep_best(game, at, 3)),
    play(number, (_, _) => :spare),
  ]

  for game in games {
    page = drawn((edit blank) => draw(edit blank, game))
    labels = read_rows(page, 0, 12)
    for rank in 0..4 {
      column = read_rows(page, 12 + 17 * rank, 29 + 17 * rank)
      for gene in Gene.all {
        row = 2 + 2 * Int(gene)
        expect labels[row] == gene.title
        expect column[row] == "{gene.variant_names[rank]} {model.effect(gene, rank)}".trim()

        counts = game.seasons.map(season => model.copies(season.plants, gene, rank))
        left = counts[counts.size - 1]
        share = if left == 0 { "lost" } else { "{(F64(left) / 32.0 * 100.0).round()}%" }
        expect column[row + 1] == "{counts.map(count => expected_bar(count)).join("")} {share}"
      }
    }

    expect [labels[7], labels[13], labels[19]] == ["rust", "drought", "mildew"]
  }
}

test "the page of variants says that the strain ended just when no packet went back" (number: u16) {
  set_time_limit(120s)
  game = neglected_game(number, from_season: each(1..=9), each(Choice.all))
  ending = "The strain ended in season {game.seasons.size}, and none of these variants went on."
  expect read_rows(drawn((edit page) => draw(edit page, game)))[22]
    == if game.seasons.size < 9 { ending } else { "" }
}

// A variant's two lines, while the game is on.
fn expected_so_far(game: Game, gene: Gene, rank: Int) -> List<Text> {
  var bars = "", share = ""
  for generation, season in game.seasons {
    count = model.copies(season.plants, gene, rank)
    is_tested = game.weather[generation].map(threat => model.hidden_gene(threat)) == gene
    if model.is_hidden(gene) and not (is_tested and count > 0) {
      bars.add("?")
      share = ""
    } else {
      bars.add(expected_bar(count))
      share = if count == 0 { " lost" } else { " {(F64(count) / 32.0 * 100.0).round()}%" }
    }
  }

  if bars == "?".repeat(game.seasons.size) { return ["?", ""] }
  ["{gene.variant_names[rank]} {model.effect(gene, rank)}".trim(), bars + share]
}

fn check_so_far(game: Game) {
  page = drawn((edit blank) => draw(edit blank, game))
  expect read_rows(page)[22].ends_with("whose weather didn't show it.")
  for rank in 0..4 {
    expect read_rows(page, 12 + 17 * rank, 29 + 17 * rank)[2..20]
      == Gene.all.flat_map(gene => expected_so_far(game, gene, rank))
  }
}

test "during a game, a hidden variant has a bar only where the weather showed it" (number: u16) {
  _ = watch_game_in_progress(number, game => check_so_far(game))
}

test "during a game, a hidden variant isn't called lost, even in a year that shows its gene" {
  // Two parents a year lose most of their variants, and every threat comes in eight seasons.
  ended = play(1, (game, _) => {
    check_so_far(game)
    if game.current().count(:spared) < 2 { :spare } else { :eat }
  })

  expect ended.seasons.any(season => {
    season.threat is some(threat)
      and variants_of(model.hidden_gene(threat)).any(variant => not season.has(variant))
  })
}
