import ./gardeners { keep_best, play, random_game }
import ./model
import ./pages { drawn, read_rows }

// A bar rises by an eighth for every four of the 32 copies, or part of four.
fn expected_bar(count: Int) -> Str {
  ["·", "▁", "▂", "▃", "▄", "▅", "▆", "▇", "█"][count.ceil_div(4)]
}

test "each variant has its share in every generation, and its percentage in the last" (
  number: u16,
) {
  // The second of these games loses many variants, and the third ends early.
  games = [
    random_game(number),
    play(number, (game, at) => keep_best(game, at, 3)),
    play(number, (_, _) => :spare),
  ]

  for game in games {
    page = drawn((edit blank) => draw(edit blank, game))
    labels = read_rows(page, 0, 12)
    for rank in 0..4 {
      column = read_rows(page, 12 + 17 * rank, 29 + 17 * rank)
      for gene in Gene.all {
        row = 2 + 2 * Int(gene)
        expect labels[row] == gene.title
        expect column[row] == "{gene.variant_names[rank]} {model.effect(gene, rank)}".trim()

        counts = game.seasons.map(season => model.copies(season.plants, gene, rank))
        left = counts[counts.size - 1]
        share = if left == 0 { "lost" } else { "{(F64(left) / 32.0 * 100.0).floor()}%" }
        expect column[row + 1] == "{counts.map(count => expected_bar(count)).join("")} {share}"
      }
    }

    expect [labels[7], labels[13], labels[19]] == ["rust", "drought", "mildew"]
  }
}
