// A player at the real view, for the other tests. A Session runs the view with no terminal.
import extra/term_ui as ui
import extra/tui { Frame }
import ./app { App }
import ./game { Game }
import ./gardeners { keep_best }
import ./season { Choice }
import ./view { show }

pub const up = "\x1b[A"
pub const down = "\x1b[B"
pub const left = "\x1b[D"
pub const right = "\x1b[C"
pub const escape = "\x1b"

pub data Player { app: App, session: ui.Session }

pub fn Player.new(packet_number: Int, size: (Int, Int) = (80, 24)) -> Player {
  Player { app: App.new(packet_number), session: ui.Session.new(size) }
}

// Types the keys, and returns what's then on the screen.
pub fn Player.frame_after(edit self, keys: Str) -> Frame {
  @session.send_keys(keys)
  edit app = @app
  @session.render((edit provider) => with ui.View = edit provider { show(edit app) })
}

pub fn Player.press(edit self, keys: Str) -> Text { @frame_after(keys).text() }

// The key that moves the game on, for a player who decides as this gardener does, and who answers
// yes to every question.
pub fn Player.next_key(self, choose: fn(Game, Size) -> Choice) -> Str {
  from constants

  match (@app.screen, @app.game.stage()) {
    _ if @app.question is not none => "y"
    (:garden, :choosing(at)) => if choose(@app.game, at) is :eat { "e" } else { "s" }
    else => "\r"
  }
}

// Plays to the end, sparing up to so many of each season's best plants.
pub fn Player.finish(edit self, keeping: Int) -> Text {
  while @app.screen is not :verdict {
    _ = @press(@next_key((game, at) => keep_best(game, at, keeping)))
  }

  @press("")
}

// Eats the whole row and gathers the seed, which brings the letter.
pub fn Player.lose(edit self) -> Text { @press("ey".repeat(16) + "\r") }

// Packet 91 at its first flowering, with just Ada, Abe, Alma and Amos spared.
pub fn with_the_four() -> Player {
  var player = Player(91)
  _ = player.press("sseess" + "e".repeat(10))
  player
}

// Season 4 of packet 91, which has rust, with Dot up. After the four, the first four plants of each
// row were spared.
pub fn with_dot_up() -> Player {
  var player = with_the_four()
  _ = player.press("\r\r" + ("ssss" + "e".repeat(12) + "\r\r").repeat(2))
  player
}

// On the crossing page, presses Space on the spared plant at this position in the row.
pub fn Player.pick(edit self, at: Size) -> Text {
  spared_before = @app.game.current().plants[..at].count(plant => plant.fate is :spared)
  @press(left.repeat(15) + right.repeat(spared_before) + " ")
}

pub fn Player.cross(edit self, mother: Size, father: Size) -> Text {
  _ = @pick(mother)
  @pick(father)
}
