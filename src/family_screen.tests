import random
import ./gardeners {
  keep_best, neglected_game, play, random_game, watch_crossing_game, watch_game_in_progress,
}
import ./genes { all_variants }
import ./model
import ./pages { drawn, read_cells, read_rows }
import ./plant { Plant }
import ./season { Choice }

const first_plant = Place { generation: 0, at: 0 }

fn chart(game: Game, chosen: Place, lens: Lens = Lens()) -> Frame {
  drawn((edit page) => draw(edit page, game, chosen, lens))
}

test "a variant is only called lost above the first generation that lacks it" {
  game = play(each(1..=3), (now, at) => keep_best(now, at, 6))
  lines = read_rows(chart(game, first_plant))
  for generation in 1..game.seasons.size {
    lost = all_variants.filter(variant => {
      game.seasons.find_where(season => not season.has(variant)) == generation
    })

    line = lines[1 + 2 * generation]
    named = all_variants.filter(variant => line.contains(variant.title()))
    expect named.all(variant => lost.has(variant))
    expect named.size == lost.size or line.contains("and {lost.size - named.size} more")
    expect line.contains("lost ") == not lost.is_empty()
    expect line.contains(" more") == (named.size < lost.size)
  }
}

test "a line joins a plant to its two parents" {
  var page = Frame.new((30, 1))
  child = Place { generation: 1, at: 2 }
  draw_links(edit page, 0, [0, 3].map(at => Link { parent: Place { generation: 0, at }, child }))
  expect page.text().trim() == "└───┬─┘"
}

table expected_symbol(fate: Fate) -> Str {
  :spared  => "✿"
  :eaten   => "o"
  :died    => "x"
  :waiting => "•"
}

fn check_generations(rows: [Text], game: Game) {
  for generation, season in game.seasons {
    title = match game.weather.get(generation) {
      none => "Returned"
      some(none) => "{generation + 1} fair"
      some(some(threat)) => "{generation + 1} {threat.name}"
    }

    row = season.plants
    fates = row.map(plant => expected_symbol(plant.fate)).join(" ")
    means = Trait.all.map(wanted => model.mean(model.total(row, wanted))).join(" ")
    expect rows[2 + 2 * generation] == "{title} {fates} {means} {model.variants(row).size}"
  }

  under_last = 1 + 2 * game.seasons.size
  has_ended = game.is_over() and game.seasons.size < 9
  if has_ended {
    left = model.variants(game.current().plants).size
    expect rows[under_last] == "The strain ended here, and {left} variants went with it."
  }

  expect rows[under_last + Int(has_ended)..19].all(row => row.is_empty())
}

test "each row of the chart has its weather, its plants' fates, its averages and its variety" (
  number: u16,
) {
  // The second of these games loses many variants, and the third ends early.
  games = [
    random_game(number),
    play(number, (game, at) => keep_best(game, at, 6)),
    play(number, (_, _) => :spare),
  ]

  for game in games {
    rows = read_rows(chart(game, first_plant))
    expect rows[1] == "Flavor Size Earliness Variety"
    returned = if game.seasons.size == 9 { "• returned " } else { "" }
    expect rows[22] == "x died ✿ spared o eaten {returned}The arrow keys choose a plant."
    check_generations(rows, game)
  }
}

fn check_details(rows: [Text], game: Game, chosen: Place) {
  row = game.seasons[chosen.generation].plants
  plant = row[chosen.at]
  expect rows[19].starts_with("hand-crossed ") == plant.seed.is_hand_crossed
  scores = Trait.all.map(wanted => "{wanted.name} {model.points(plant, wanted)}").join(", ")
  expect rows[20] == "{model.introduction(row, chosen.generation, chosen.at)}: {scores}"
}

test "the chosen plant has its own name, both parents, its traits and both copies of each gene" {
  game = if each(false, true) {
    watch_crossing_game(2, _ => {})
  } else {
    random_game(1)
  }

  chosen = Place { generation: each(0..9), at: each(0..16) }
  rows = read_rows(chart(game, chosen))
  check_details(rows, game, chosen)
  plant = game.seasons[chosen.generation].plants[chosen.at]
  expect rows[21] == expected_hidden_genes(plant, _ => true)
}

// For each generation, the positions of the chosen plant's ancestors, itself or its descendants.
fn expected_family(seasons: [Season], chosen: Place) -> List<Set<Size>> {
  var family = List.filled(seasons.size, Set<Size>())
  family[chosen.generation].add(chosen.at)
  for generation in reverse 0..chosen.generation {
    for child in family[generation + 1].keys() {
      family[generation].extend(model.parents(seasons[generation + 1].plants[child]))
    }
  }

  for generation in chosen.generation + 1..seasons.size {
    for child, plant in seasons[generation].plants {
      if model.parents(plant).any(parent => family[generation - 1].has(parent)) {
        family[generation].add(child)
      }
    }
  }

  family
}

fn check_family(page: Frame, game: Game, chosen: Place, family: [Set<Size>]) {
  cells = read_cells(page)
  for generation in 0..game.seasons.size {
    for at in 0..16 {
      style = cells[2 + 2 * generation][11 + 2 * at].style
      expect style.dim == not (family[generation].has(at) or chosen == Place { generation, at })
      expect style.reverse == (chosen == Place { generation, at })
    }
  }

  for generation in 1..game.seasons.size {
    row = game.seasons[generation].plants
    (parents, children) = (family[generation - 1], family[generation])
    for at in 0..16 {
      glyph = cells[1 + 2 * generation].get(11 + 2 * at)?.glyph else ' '
      has_child = children.any(child => model.parents(row[child]).has(at))
      expect (glyph is '│' | '┼' | '┤' | '├' | '┴' | '┘' | '└') == (parents.has(at) and has_child)
      expect (glyph is '│' | '┼' | '┤' | '├' | '┬' | '┐' | '┌') == children.has(at)
    }
  }
}

test "just the chosen plant's family is lit, and joined by lines" {
  game = random_game(2)
  chosen = Place { generation: each(0, 1, 4, 7, 8), at: each(0..16) }
  page = chart(game, chosen)
  check_family(page, game, chosen, expected_family(game.seasons, chosen))
}

test "during a game, a plant that hasn't come up only counts in its row's figures" (number: u16) {
  set_time_limit(120s)
  var rng = random.new(number)
  _ = watch_game_in_progress(number, game => {
    last = game.seasons.size - 1
    row = game.current().plants
    for generation in [last, rng.below(last + 1)] {
      chosen = Place { generation, at: rng.below(16) }
      page = chart(game, chosen)
      rows = read_rows(page)
      check_generations(rows, game)
      expect rows[22].starts_with("x died ✿ spared o eaten • growing ")

      var family = expected_family(game.seasons, chosen)
      family[last].retain(at => not model.is_still_to_come(row, at))
      if generation == last and model.is_still_to_come(row, chosen.at) {
        expect rows[19..22] == ["─".repeat(78), "This plant hasn't come up yet.", ""]
        family = List.filled(last + 1, Set<Size>())
      } else {
        check_details(rows, game, chosen)
      }

      check_family(page, game, chosen, family)
    }
  })
}

// `is_shown` says which of the plant's hidden genes have been revealed.
fn expected_hidden_genes(plant: Plant, is_shown: fn(Gene) -> Bool) -> Text {
  pairs = [Gene.leaves, Gene.roots, Gene.crown].map(gene => {
    names = model.ranks(plant, gene).map(rank => gene.variant_names[rank]).join("/")
    "{if is_shown(gene) { names } else { "?" }} {gene.name}"
  })

  "Hidden genes: {pairs.join(", ")}"
}

test "during a game, a plant shows what its own weather or this season's lens revealed" (
  number: u16,
) {
  set_time_limit(120s)
  var rng = random.new(number)
  _ = watch_game_in_progress(number, game => {
    looked_at = rng.below(16)
    var lens = Lens()
    lens.examine(looked_at)
    for generation, season in game.seasons {
      at = if rng.below(2) == 0 { looked_at } else { rng.below(16) }
      page = chart(game, Place { generation, at }, lens)
      genes = expected_hidden_genes(season.plants[at], gene => {
        game.weather[generation].map(threat => model.hidden_gene(threat)) == gene
          or (generation == game.seasons.size - 1 and at == looked_at)
      })

      expected = if model.is_still_to_come(season.plants, at) { "" } else { genes }
      expect read_rows(page)[21] == expected

      // No other line names a hidden variant.
      screen = page.text()
      for variant in all_variants.filter(variant => model.is_hidden(variant.gene)) {
        expect screen.count(variant.title()) == expected.count(variant.title())
      }
    }
  })
}

test "until the game is over, a note counts the hidden variants that were lost" {
  (airy, deep, wiry) = (
    Variant { gene: :flesh, rank: 1 },
    Variant { gene: :roots, rank: 3 },
    Variant { gene: :crown, rank: 3 },
  )

  expect loss_note([airy, deep], is_over: true) == "lost Deep, Airy"
  expect loss_note([airy, deep], is_over: false) == "lost Airy and 1 more"
  expect loss_note([deep], is_over: false) == "lost 1 hidden variant"
  expect loss_note([deep, wiry], is_over: false) == "lost 2 hidden variants"
  expect loss_note([], is_over: each(false, true)) == ""
}

// How many variants a note says were lost, by name or by number.
fn losses_in(note: Str) -> Int {
  all_variants.count(variant => note.contains(variant.title()))
    + note.words().filter_map(word => word.to_int()).sum()
}

test "however a game ends, the chart counts as lost every variant that didn't go back" (
  number: u16,
) {
  set_time_limit(120s)
  game = neglected_game(number, from_season: each(1..=9), each(Choice.all))
  page = chart(game, first_plant)
  rows = read_rows(page)
  check_generations(rows, game)

  lost = List.filled_by(8, generation => losses_in(rows[3 + 2 * generation])).sum()
  returned = if game.seasons.get(8) is some(packet) {
    model.variants(packet.plants).size
  } else {
    0
  }

  expect lost + returned == 36
  expect page.text().lower_ascii().contains("returned") == (returned > 0)
}

test "what the chart says of a past season during a game is still true at the end" (number: u16) {
  set_time_limit(120s)
  ended = watch_game_in_progress(number, _ => {})
  var rng = random.new(number)
  _ = watch_game_in_progress(number, game => {
    past = game.seasons.size - 1
    if past == 0 { return }
    chosen = Place { generation: rng.below(past), at: rng.below(16) }
    early = chart(game, chosen)
    final = chart(ended, chosen)
    expect read_rows(early, 0, notes_column)[..1 + 2 * past]
      == read_rows(final, 0, notes_column)[..1 + 2 * past]

    (details, final_details) = (read_rows(early), read_rows(final))
    expect details[19..21] == final_details[19..21]
    expect details[21].words().all(word => word == "?" or final_details[21].words().has(word))

    (notes, final_notes) = (read_rows(early, notes_column), read_rows(final, notes_column))
    for generation in 1..=past {
      expect notes[2 * generation] == final_notes[2 * generation]
      note = notes[1 + 2 * generation]
      expect losses_in(note) == losses_in(final_notes[1 + 2 * generation])

      lost = model.variants(ended.seasons[generation - 1].plants)
        .difference(model.variants(ended.seasons[generation].plants))
      expect all_variants.all(
        variant => lost.has(variant.title()) or not note.contains(variant.title())
      )
    }
  })
}
