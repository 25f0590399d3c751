import ./gardeners { keep_best, play }
import ./genes { all_variants }

fn chart_lines(game: Game, chosen: Place) -> List<Text> {
  var page = Frame.new((paint.page_columns, paint.page_rows))
  draw(edit page, game, chosen)
  page.text().lines().map(line => "{line}")
}

test "each generation's row has its plants' fates, its averages and its variety" {
  game = play(each(1..=3), (now, at) => keep_best(now, at, 6))
  lines = chart_lines(game, Place { generation: 0, at: 0 })
  for generation, season in game.seasons {
    line = lines[2 + 2 * generation]
    expect line.count("✿") == season.count(:spared) and line.count("x") == season.count(:died)

    means = Trait.all.map(wanted => {
      (season.plants.sum(plant => F64(plant.seed.genome.score(wanted))) / 16.0).to_fixed(1)
    })

    kinds = Set.of(season.plants.flat_map(plant => {
      Gene.all.flat_map(gene => plant.seed.genome.pair(gene).map(variant => variant))
    }))

    expect line.words().list().last_items(4).join(" ") == "{means.join(" ")} {kinds.size}"
  }
}

test "a variant is only called lost above the first generation that lacks it" {
  game = play(each(1..=3), (now, at) => keep_best(now, at, 6))
  lines = chart_lines(game, Place { generation: 0, at: 0 })
  for generation in 1..game.seasons.size {
    lost = all_variants.filter(variant => {
      game.seasons.find_where(season => not season.has(variant)) == generation
    })

    line = lines[1 + 2 * generation]
    named = all_variants.filter(variant => line.contains(variant.title()))
    expect named.all(variant => lost.has(variant))
    expect named.size == lost.size or line.contains("and {lost.size - named.size} more")
  }
}

test "a line joins a plant to its two parents" {
  var page = Frame.new((30, 1))
  child = Place { generation: 1, at: 2 }
  draw_links(edit page, 0, [0, 3].map(at => Link { parent: Place { generation: 0, at }, child }))
  expect page.text().trim() == "└───┬─┘"
}
