import ./gardeners { keep_best, play }
import ./genes { Gene, variants_of }
import ./verdict { variety }

test "the yearly losses add up to the whole loss, with none counted twice" (number: u16) {
  seasons = play(number, (game, at) => keep_best(game, at, 4)).seasons
  var lost = List<Variant>()
  for at in 1..seasons.size { lost.append(lost_between(seasons[at - 1], seasons[at])) }
  expect Set.of(lost).size == lost.size
  expect lost.size == 36 - variety(seasons[seasons.size - 1])
}

fn is_in_line(seasons: [Season], elder: Place, younger: Place) -> Bool {
  elder == younger or parents_of(seasons, younger).any(parent => is_in_line(seasons, elder, parent))
}

test "a family has just the links that lead to or from its plant" {
  seasons = play(1, (game, at) => keep_best(game, at, 6)).seasons[..5]
  chosen = Place { generation: each(0, 2, 4), at: each(0..16) }
  var expected = Set<Link>()
  for generation in 0..seasons.size {
    for at in 0..16 {
      child = Place { generation, at }
      for parent in parents_of(seasons, child) {
        if is_in_line(seasons, child, chosen) or is_in_line(seasons, chosen, parent) {
          expected.add(Link { parent, child })
        }
      }
    }
  }

  expect Set.of(family_links(seasons, chosen)) == expected
}

test "a gene's copies add up, and a variant has none just when it's gone" (number: u16) {
  game = play(number, (now, at) => keep_best(now, at, 4))
  last = game.current()
  for gene in Gene.all {
    expect variants_of(gene).sum(variant => copies(last, variant)) == 32
  }

  for variant in all_variants { expect (copies(last, variant) > 0) == last.has(variant) }
}
