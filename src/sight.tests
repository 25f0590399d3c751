import random
import extra/tui { Frame }
import ./gardeners { pantry_first, small_row }
import ./genes { all_variants }
import ./model
import ./pages { marked, read_rows }
import ./players { Player }

test "a hidden gene shows only under its own threat, or under the lens" {
  var lens = Lens()
  lens.examine(1)
  expect Gene.all.filter(gene => not is_revealed_in_plant(gene, small_row(none), 0, lens))
    == [:leaves, :roots, :crown]
  expect Gene.all.filter(gene => not is_revealed_in_plant(gene, small_row(:rust), 0, lens))
    == [:roots, :crown]
  expect Gene.all.all(gene => is_revealed_in_plant(gene, small_row(none), 1, lens))
}

test "the lens is good for three different plants" {
  var lens = Lens()
  lens.examine(4)
  expect not lens.can_examine(4) and lens.looks_left() == 2
  lens.examine(5)
  lens.examine(9)
  expect not lens.can_examine(10)
}

test "only the shields that have been seen on spared plants are counted" {
  var season = small_row(:drought), lens = Lens()
  lens.examine(0)
  lens.examine(1)
  season.decide(:eat)
  season.decide(:spare)
  season.decide(:spare)
  expect Threat.all.map(threat => known_shields(threat, season, lens)) == [2, 1, 1]
}

fn shows_a_hidden_variant(screen: Str) -> Bool {
  all_variants.any(variant => variant.gene.is_hidden() and screen.contains(variant.title()))
}

test "in a fair year, only the lens shows a hidden gene" (number: u16) {
  var player = Player(number)
  expect not shows_a_hidden_variant(player.press(""))
  for _ in 0..3 {
    expect shows_a_hidden_variant(player.press("l"))
    expect not shows_a_hidden_variant(player.press("e"))
  }

  for _ in 3..16 { expect not shows_a_hidden_variant(player.press("ls")) }
}

fn check_what_is_revealed(page: Frame, season: Season, looked_at: [Size]) {
  counts = Threat.all.map(threat => {
    seen = List.filled_by(16, at => at).count(at => {
      season.plants[at].fate is :spared
        and model.is_revealed(model.hidden_gene(threat), season, at, looked_at)
        and model.shields(season.plants[at], threat) > 0
    })

    "{threat.name} {seen}"
  })

  expect read_rows(page)[22] == "Shields seen on spared plants: {counts.join(", ")}."
  at = season.next_up() else {
    expect not shows_a_hidden_variant(page.text())
    return
  }

  expect read_rows(page, 45)[6..15]
    == Gene.all.map(gene => model.gene_line(gene, season, at, looked_at))
  expect read_rows(page, 26)[15] == if marked(page, "?") == "" { "" } else { model.unseen_line }
  screen = page.text()
  for variant in all_variants {
    expect screen.contains(variant.title())
      == (model.is_revealed(variant.gene, season, at, looked_at)
        and model.ranks(season.plants[at], variant.gene).has(variant.rank))
  }
}

test "in every season, the garden shows just the genes that its weather or the lens reveals" (
  number: u16,
) {
  set_time_limit(120s)
  var player = Player(number), rng = random.new(number), looked_at = List<Size>()
  var page = player.frame_after("")
  while player.app.screen is not :verdict {
    if player.app.screen is :winter {
      expect not shows_a_hidden_variant(page.text())
      looked_at.clear()
    } else if player.app.question is none {
      check_what_is_revealed(page, player.app.game.current(), looked_at)
    }

    var key = player.next_key(pantry_first)
    if key is "e" | "s" and player.app.game.stage() is :choosing(at) and rng.below(4) == 0 {
      if looked_at.size < 3 { looked_at.push_unique(at) }
      key = "l"
    }

    page = player.frame_after(key)
  }
}
