import ./gardeners { careful, keep_best, play, random_game }
import ./model
import ./pages { drawn, read_cells, read_rows, squeezed }
import ./players { Player }

test "the letter gives the verdict, and marks a term as missed only if it's a refusal" {
  var player = Player(each(1..=6))
  screen = player.finish(keeping: each(3, 16))
  game = player.app.game
  verdict = judge(game.seasons[0], game.seasons[8])
  expect screen.contains(verdict.name.upper_ascii())
  expect screen.contains("✗") == (verdict is :refused)
}

test "the letter explains a game that ended early" {
  var hungry = Player(1), greedy = Player(1)
  expect hungry.press("s".repeat(16) + "\r\r" + "sy".repeat(16) + "\r")
    .contains("second hungry winter")
  expect greedy.lose().contains("It takes two flowering beets")
}

// The letter's table, from its heading down.
fn expected_table(game: Game) -> List<Text> {
  (borrowed, last) = (game.seasons[0].plants, game.seasons[game.seasons.size - 1].plants)
  is_judged = game.seasons.size == 9
  var rows: List<Text> = [
    "Borrowed {if is_judged { "Returned" } else { "Season {game.seasons.size}" }}",
    "Health",
  ]

  var health: List<(Text, Int, Int, Int)> = [
    ("Gene variants", model.variants(borrowed).size, model.variants(last).size, 20),
  ]
  for threat in Threat.all {
    (before, after) = (model.shielded(borrowed, threat), model.shielded(last, threat))
    health.push(("Seeds with a {threat.name} shield", before, after, 4))
  }

  for (label, before, after, needed) in health {
    term = if is_judged { " {if after < needed { "✗" } else { "✓" }} needs {needed}" } else { "" }
    rows.push("{label} {before} {after}{term}")
  }

  rows.append(["", "The average plant"])
  var gain = 0
  for wanted in Trait.all {
    (before, after) = (model.total(borrowed, wanted), model.total(last, wanted))
    rows.push(
      "{wanted.title} {model.mean(before)} {model.mean(after)} {model.signed_mean(after - before)}"
    )
    gain += after - before
  }

  rows + [
    "In all {model.signed_mean(gain)}",
    "",
    "A healthy strain is prized at +8, and an heirloom at +14.",
    "",
  ]
}

test "every figure in the letter is that of the packet that it's under" (number: u16) {
  // A careful gardener's packet gains, and a random one's tends to lose.
  for game in [play(number, careful), random_game(number)] {
    expect read_rows(drawn((edit page) => draw(edit page, game)))[8..] == expected_table(game)
  }
}

// Checks the whole letter, and returns its stamp and its text.
fn letter_for(game: Game) -> (Text, Text) {
  page = drawn((edit blank) => draw(edit blank, game))
  expect read_rows(page)[8..] == expected_table(game)
  (read_rows(page, 4, 18)[4], squeezed(read_rows(page, 22)[3..8].join(" ")))
}

test "each ending has its own stamp and its own words" {
  endings: List<(Game, Str, Str)> = [
    (play(1, (game, at) => keep_best(game, at, 3)), "REFUSED", "Too much has been bred out"),
    (random_game(0), "ACCEPTED", "This is a healthy strain, and it goes back on the shelf"),
    (play(2, careful), "PRIZED", "This is a healthy strain, and a far better beet"),
    (play(67, careful), "HEIRLOOM", "This is the finest beet"),
    (play(1, (_, _) => :eat), "LOST", "It takes two flowering beets"),
    (play(1, (_, _) => :spare), "EATEN", "In its second hungry winter"),
  ]

  for (game, stamp, opening) in endings {
    letter = letter_for(game)
    expect letter.0 == stamp and letter.1.starts_with(opening)
  }
}

test "a term is met by exactly what it needs" {
  rows = read_rows(drawn((edit page) => {
    draw_term(edit page, 0, 20, 20)
    draw_term(edit page, 1, 19, 20)
  }))

  expect rows[0] == "✓ needs 20" and rows[1] == "✗ needs 20"
}

test "a gain is green, and a loss is red" {
  for (game, sign, style) in [(play(2, careful), '+', good), (random_game(0), '-', bad)] {
    cell = read_cells(drawn((edit page) => draw(edit page, game)))[19][note_column]
    expect cell.glyph == sign and cell.style.color == style.color
  }
}
