// Which keys and other events do anything, and terminals of every size.
import random
import extra/tui
import ./pages { Cell, read_cells }
import ./players { Player, left, right, up }

test "keys that run on past the end of the row don't reach the next season" {
  var player = Player(1)
  expect player.press("eeee" + "s".repeat(20)).contains("12 spared")
  expect player.press("\r\r").contains("Season 2 of 8")
  expect player.app.game.current().count(:waiting) == 16
}

test "? shows all of the rules, and the garden waits behind them" {
  var player = Player(1)
  garden = player.press("es")
  expect player.press("?es").contains("you'll lose both.")
  expect player.press("\r") == garden
}

test "no run of keys breaks a screen, or changes a choice that was made" (number: u16, luck: u16) {
  set_time_limit(120s)
  var player = Player(number), rng = random.new(luck)
  keys: [Str] = ["e", "s", "e", "s", "\r", "\r", "l", "y", "?", up, right, "h", " ", "u"]
  for _ in 0..320 {
    before = copy player.app.game
    key = keys[rng.below(keys.size)]
    _ = player.press(key)
    after = player.app.game
    for generation, season in before.seasons {
      for at, plant in season.plants {
        is_being_chosen = key is "e" | "s" | "y"
          and generation == before.seasons.size - 1
          and before.stage() == :choosing(at)
        expect is_being_chosen or after.seasons[generation].plants[at] == plant
      }
    }
  }
}

// Every key but Ctrl-C and Ctrl-Z, which never reach the view, and some events that aren't keys.
fn all_events() -> List<tui.Event> {
  var keys: List<tui.Key> = [
    :enter,
    :tab,
    :backspace,
    :escape,
    :up,
    :down,
    :left,
    :right,
    :home,
    :end,
    :page_up,
    :page_down,
    :insert,
    :delete,
    :function(1),
  ]
  for byte in 32..127 { keys.push(:char(Char(u8(byte)))) }

  var events: List<tui.Event> = [
    :paste("e"),
    :paste("s"),
    :paste("y\r"),
    :mouse(tui.MouseEvent { act: :press(:left), column: 4, row: 23, mods: :plain }),
    :focus_gained,
    :focus_lost,
  ]
  for key in keys {
    for mods in [tui.Mods.plain, tui.Mods.alt, tui.Mods.ctrl] {
      if not (mods is :ctrl and key is :char('c' | 'z')) { events.push(:key(key, mods)) }
    }
  }

  events
}

// A situation in packet 1, the keys that lead to it, and those that should move the game on from
// there.
table Situation        | lead_up: Text                | moves: Str {
  plant_is_up          | "es"                         | "es"
  reading_rules        | "es?"                        | ""
  asked_about_choice   | "e".repeat(15)               | "y"
  asked_about_quitting | "esq"                        | ""
  row_is_decided       | "ss" + "e".repeat(14)        | "\r"
  cross_is_half_made   | "ss" + "e".repeat(14) + "h {right} {left} {right}" | " u"
  winter               | "ss" + "e".repeat(14) + "\r" | ""
}

test "no other key, paste or wait moves the game on, or opens the pages that end it" {
  set_time_limit(120s)
  situation = each(Situation.all)
  var start = Player(1)
  _ = start.press(situation.lead_up)
  for event in all_events() {
    var player = Player { ..Player(1), app: start.app }
    _ = player.press("")
    player.session.send_event(event)
    player.session.advance(1h)
    _ = player.press("")

    is_move = match event {
      :key(:char(letter), :plain) => situation.moves.char_list().has(letter)
      :key(:enter, :plain) => situation.moves == "\r"
      else => false
    }

    expect (player.app.game.seasons != start.app.game.seasons) == is_move
    opens_chart = event is :key(:char('f'), :plain)
      and situation is :plant_is_up | :row_is_decided | :cross_is_half_made
    expect player.app.chart == if opens_chart { some(:family) } else { none }
    is_on_crossing_page = match situation {
      :row_is_decided => event is :key(:char('h'), :plain)
      :cross_is_half_made => event is not :key(:enter | :escape, :plain)
      else => false
    }

    if is_on_crossing_page {
      expect player.app.screen is :crossing(_)
    } else {
      expect player.app.screen is :garden | :winter
    }
  }
}

test "on every page that ends a game, only a yes to the question replaces it" {
  set_time_limit(120s)
  var start = Player(91)
  _ = if each(false, true) { start.finish(keeping: 3) } else { start.lose() }
  page = read_cells(start.frame_after(each("", "\r" + right, "\r\r")))
  opener = each("", "n", "r")
  asked = read_cells(start.frame_after(opener))
  for event in all_events() {
    var player = Player { ..Player(1), app: start.app }
    _ = player.press("")
    player.session.send_event(event)
    after = read_cells(player.frame_after(""))

    is_yes = opener != "" and event is :key(:char('y'), :plain)
    expect (player.app.game.seasons != start.app.game.seasons) == is_yes
    expect player.session.has_quit() == (opener == "" and event is :key(:char('q'), :plain))
    if opener == "" {
      expect (player.app.question is not none) == (event is :key(:char('n' | 'r'), :plain))
    } else if not is_yes {
      expect after == if event is :key(:char('n') | :escape, :plain) { page } else { asked }
    }
  }
}

test "a terminal that's too small says so, and takes no choices" {
  var player = Player(1, each((79, 24), (80, 23)))
  expect player.press("es").contains("needs 80 columns and 24 rows")
  player.session.resize((121, 41))
  expect player.press("").contains("0 spared. 16 still in the ground")
}

test "a larger terminal has the same page in its middle" {
  var small = Player(91), large = Player(91, (100, 30))
  margin = List.filled(10, Cell { glyph: ' ', style: tui.Style {} })
  moved =
    read_cells(small.frame_after("")).map(row => if row.is_empty() { row } else { margin + row })
  blank_rows = List.filled(3, List<Cell>())
  expect read_cells(large.frame_after("")) == blank_rows + moved + blank_rows
}

test "q doesn't ask in a terminal that's too small" {
  var player = Player(1)
  _ = player.press("es")
  player.session.resize((40, 10))
  _ = player.press("q")
  expect player.session.has_quit()
}

test "a question that's out of sight can't be answered, and comes back" {
  var player = Player(1)
  question = player.press("e".repeat(15))
  player.session.resize((40, 10))
  _ = player.press("yes")
  player.session.resize((80, 24))
  expect player.press("") == question
  expect player.press("yy").contains("0 spared. 1 still in the ground")
}

test "a key that arrives along with a resize doesn't get past the question" {
  var player = Player(1)
  question = if each(false, true) {
    _ = player.lose()
    player.press("r")
  } else {
    player.press("e".repeat(15))
  }

  player.session.resize((40, 10))
  _ = player.press("")
  player.session.resize((80, 24))
  expect player.press(each("e", "s", "l", "?", "q", "\r")) == question
  expect not player.session.has_quit()
}

test "a terminal of any size can be drawn on" (columns: u8, rows: u8) {
  var player = Player(1, (Int(columns), Int(rows)))
  _ = player.press("eq")
}
