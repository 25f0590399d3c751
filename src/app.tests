// When the game asks before a choice, quitting or starting afresh, and what carries over, through
// the real view. The chart's cursor is tested in chart.tests.
import ./pages { read_cells, squeezed }
import ./players { Player, escape, right }

test "a held key can't eat the last two parents" {
  var player = Player(1)
  expect player.press("e".repeat(30) + "\r").contains("It takes two plants to set seed.")
  expect player.press(each("n", escape)).contains("0 spared. 2 still in the ground")
  expect player.press("ss\r").contains("The bees crossed Ava and Aziz.")
}

test "a held key can't starve the household" {
  var player = Player(1)
  _ = player.press("s".repeat(16) + "\r\r")
  expect player.press("s".repeat(30)).contains("If you spare this one")
  expect player.press("n" + "e".repeat(16) + "\r").contains("The household was fed")
}

// Goes hungry in the first season, and then spares each row's first two plants.
fn Player.scrape_through(edit self, until_season: Int) {
  _ = @press("s".repeat(16) + "\r\r")
  for _ in 2..until_season { _ = @press("ss" + "e".repeat(14) + "\r\r") }
}

test "the game asks before sparing a plant that the household needs, though others could feed it" {
  // The row has 14 meals and the pantry 12, so both parents have to be among those that make one.
  var player = Player(251)
  player.scrape_through(until_season: 5)
  expect player.press("").contains("It would make 2 meals.")
  expect player.press("s").contains("If you spare this one")
  expect player.press("nesseeeeee\r").contains("The household was fed")
}

test "the game asks before eating the only plant that the household could do without" {
  // The household is two meals short, and the last three plants make one, two and two.
  var player = Player(65)
  player.scrape_through(until_season: 4)
  expect player.press("eeeeee").contains("22 of 24 needed")
  expect player.press("e").contains("If you eat this one, you can't both")
  expect player.press("nses\r").contains("The household was fed")
}

test "the lens is new each season" {
  var player = Player(1)
  expect player.press("lele").contains("lens (1 left)")
  expect player.press("ee" + "s".repeat(12) + "\r\r").contains("lens (3 left)")
}

test "q asks first, unless there's nothing to lose" {
  var fresh = Player(1), busy = Player(1), done = Player(1)
  _ = fresh.press("q")
  expect busy.press("eq").contains("won't be saved") and not busy.session.has_quit()
  _ = busy.press("y")
  _ = done.finish(keeping: 3)
  _ = done.press("q")
  expect fresh.session.has_quit() and busy.session.has_quit() and done.session.has_quit()
}

test "q asks at the end of a row, in winter and at the start of a later season" {
  var player = Player(1)
  _ = player.press("ss" + "e".repeat(14) + each("", "\r", "\r\r"))
  expect player.press("q").contains("won't be saved") and not player.session.has_quit()
}

test "q asks in the last winter too, since the verdict is still to come" {
  var player = Player(1)
  row = "ss" + "e".repeat(14) + "\r"
  expect player.press((row + "\r").repeat(7) + row).contains("due back at the library")
  expect player.press("q").contains("won't be saved") and not player.session.has_quit()
}

test "after a yes, r starts the same packet again, and n another" {
  var player = Player(123_456)
  _ = player.finish(keeping: 3)
  key = each("r", "n")
  expect player.press(key).contains("Are you sure?")
  expect player.press("y").contains("Season 1 of 8")
  expect (player.app.game.packet_number == 123_456) == (key == "r")

  var fresh = Player(player.app.game.packet_number)
  expect player.press("") == fresh.press("")
}

// The words in the box that asks a question.
fn question_in(screen: Str) -> Text {
  (_, some(below_top)) = screen.cut_text("╭ Are you sure? ") else return ""
  rows = below_top.lines().filter_map(line => line.split_text("│").get(1))
  squeezed(rows.join(" "))
}

test "n and r ask before they drop a finished game" {
  var player = Player(91), fresh = Player(91)
  letter = player.lose()
  expect question_in(player.press("n"))
    == "This is packet 91. If you borrow a new one, this letter and chart won't be kept. y yes n no"
  expect player.press("n") == letter

  chart = player.frame_after("\r" + right)
  expect chart.text().contains("Abe, from")
  asked = player.press("r")
  expect question_in(asked)
    == "This is packet 91. If you retry it, this letter and chart won't be kept. y yes n no"
  for key in [right, "\r", "e"] { expect player.press(key) == asked }
  expect read_cells(player.frame_after(escape)) == read_cells(chart)

  expect player.press("\r").contains("Every variant") and player.press("ry") == fresh.press("")
  expect player.lose() == letter
  Random.below.answer_next(4321)
  expect player.press("ny").contains("Season 1 of 8") and player.app.game.packet_number == 4321
}

test "n and r do nothing behind the rules, and a retry forgets what the lens showed" {
  var player = Player(91)
  _ = player.press("lelele")
  letter = player.lose()
  rules = player.press("?")
  expect rules.contains("dinner or a parent") and player.press(each("n", "r")) == rules
  expect player.press("\r") == letter

  garden = player.press("ry")
  expect garden.contains("Ada, from") and garden.count("? may shield") == 3
  expect garden.contains("lens (3 left)")
}

test "the question about starting afresh has room for the largest packet's number" {
  var player = Player(Int.max_value())
  _ = player.lose()
  question = question_in(player.press(each("n", "r")))
  expect question.starts_with("This is packet 9223372036854775807. ")
  expect question.ends_with(" won't be kept. y yes n no")
}
