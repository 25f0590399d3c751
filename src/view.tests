// A Session runs the view with no terminal.

type Player { app: App, session: ui.Session }

fn Player.new(packet_number: Int, size: (Int, Int) = (80, 24)) -> Player {
  Player { app: App.new(packet_number), session: ui.Session.new(size) }
}

// Types the keys, and returns the text that's then on the screen.
fn Player.press(edit self, keys: Str) -> Text {
  @session.send_keys(keys)
  edit app = @app
  @session.render((edit provider) => with ui.View = edit provider { show(edit app) }).text()
}

test "the first plant shows its traits" {
  var player = Player(1)
  screen = player.press("")
  genome = player.app.game.current().plants[0].seed.genome
  expect screen.contains("Ada, from the library's packet")
  expect screen.contains("Flavor {genome.score(:flavor)} ")
  expect screen.contains("Size {genome.score(:size)} ")
  expect screen.contains("Earliness {genome.score(:earliness)} ")
}

test "e eats a plant and s spares one" {
  var player = Player(1)
  expect player.press("").contains("It would make 3 meals.")
  expect player.press("e").contains("15 of 24 needed")
  screen = player.press("s")
  expect screen.contains("15 of 24 needed") and screen.contains("1 spared. 14 still in the ground")
}

test "keys that run on past the end of the row don't reach the next season" {
  var player = Player(1)
  expect player.press("eeee" + "s".repeat(20)).contains("12 spared")
  expect player.press("\r").contains("Season 2 of 8")
  expect player.app.game.current().count(:waiting) == 16
}

test "a terminal that's too small says so, and takes no choices" {
  var player = Player(1, each((79, 24), (80, 23)))
  expect player.press("es").contains("needs 80 columns and 24 rows")
  player.session.resize((121, 41))
  expect player.press("").contains("0 spared. 16 still in the ground")
}
