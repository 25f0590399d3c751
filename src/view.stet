// Which screen is shown, and what each key does there.
import extra/term_ui as ui
import extra/tui { Frame }
import ./app { App, ChartPage, Question, is_same_play }
import ./crossing_screen
import ./family_screen
import ./game { Game, PacketNumber }
import ./garden_screen
import ./paint { page_columns, page_rows }
import ./pairing { Pairing }
import ./rules_screen
import ./sight { Lens }
import ./variants_screen
import ./verdict_screen
import ./winter_screen

// This runs again after every key, so change the state only inside a handler.
pub fn show(edit app: App) {
  // Only e eats a plant, and only s spares one.
  claim before App.choose(_, choice) {
    last ui.is_pressed(key, mods, _) returned true
      and mods is :plain
      and key == :char(if choice is :eat { 'e' } else { 's' })
  }

  // The only other way to decide on a plant is to answer yes.
  claim before App.confirm_choice(_) {
    last ui.is_pressed(key, mods, _) returned true and mods is :plain and key == :char('y')
  }

  claim never uses Game.decide except [App.choose, App.confirm_choice]

  // Only l uses the lens.
  claim before Lens.examine(_, _) {
    last ui.is_pressed(key, mods, _) returned true and mods is :plain and key == :char('l')
  }

  claim never uses Lens.examine except [garden_keys, crossing_keys]

  // Only Space makes a hand cross, and only u takes one back.
  claim before Game.cross(_, _) {
    last ui.is_pressed(key, mods, _) returned true and mods is :plain and key == :char(' ')
  }

  claim before Game.take_back_cross(_) {
    last ui.is_pressed(key, mods, _) returned true and mods is :plain and key == :char('u')
  }

  // A game is only started afresh by a yes.
  claim before Game.new(_) {
    last ui.is_pressed(key, mods, _) returned true and mods is :plain and key == :char('y')
  }

  claim never uses Game.new except [App.confirm_restart]

  ui.with_size((columns, rows) => {
    // The game's keys are off here, so that nobody eats a plant that they can't see.
    if columns < page_columns or rows <= page_rows {
      ui.text("The garden needs {page_columns} columns and {page_rows + 1} rows.")
      if ui.is_pressed(:char('q'), help: "quit") { ui.quit() }
      return ui.key_help()
    }

    margins = ((columns - page_columns) / 2, (rows - page_rows - 1) / 2)
    ui.column(padding: margins, () => {
      ui.canvas(height: :fixed(page_rows), (edit page) => draw(edit page, app))
      if app.question is none { handle_keys(edit app) }
      if ui.is_pressed(:char('q'), help: "quit") {
        if app.has_progress_to_lose() { app.question = :really_quit } else { ui.quit() }
      }

      ui.row(padding: (1, 0), () => ui.key_help())
    })

    ask(edit app)
  })
}

fn draw(edit page: Frame, app: App) {
  if app.is_reading_rules { return rules_screen.draw(edit page, app.game.packet_number) }
  match (app.chart, app.screen) {
    (some(:family), _) => family_screen.draw(edit page, app.game, app.chosen, app.lens)
    (some(:variants), _) => variants_screen.draw(edit page, app.game)
    (none, :garden) => garden_screen.draw(edit page, app.game, app.lens)
    (none, :crossing(pairing)) => crossing_screen.draw(edit page, app.game, pairing, app.lens)
    (none, :winter) => winter_screen.draw(edit page, app.game)
    (none, :verdict) => verdict_screen.draw(edit page, app.game)
  }
}

fn handle_keys(edit app: App) {
  proved require app.question is none

  // During a game, no key on the chart changes anything behind it, and nor does closing it.
  claim if old app.chart is not none and not (old app).game.is_over() { is_same_play(app, old app) }

  // With no question open, no key changes a finished game, or replaces it.
  claim if (old app).game.is_over() { identical(app.game, old app.game) }

  if app.is_reading_rules {
    if ui.is_pressed(:enter, help: "play") or ui.is_pressed(:escape) {
      app.is_reading_rules = false
    }

    return
  }

  if app.chart is some(page) { chart_keys(edit app, page) } else { screen_keys(edit app) }
  if ui.is_pressed(:char('?'), help: "rules") { app.is_reading_rules = true }
}

fn screen_keys(edit app: App) {
  proved require app.question is none

  match app.screen {
    :garden => {
      garden_keys(edit app)
      if ui.is_pressed(:char('f'), help: "chart") { app.open_family_chart() }
    }
    :crossing(_) => {
      crossing_keys(edit app)

      // The list of keys has no room for this one, so the page itself names it.
      if ui.is_pressed(:char('f')) { app.open_family_chart() }
    }
    :winter => {
      help = if app.game.stage() is :returned { "return the packet" } else { "go on to spring" }
      if ui.is_pressed(:enter, help: help) { app.end_winter() }
    }
    :verdict => {
      if ui.is_pressed(:enter, help: "family chart") { app.open_family_chart() }
      ending_keys(edit app)
    }
  }
}

fn chart_keys(edit app: App, page: ChartPage) {
  match page {
    :family => {
      if ui.is_pressed(:enter, help: "every variant") { app.chart = :variants }
      if ui.is_pressed(:up) { app.move_on_chart(-1, 0) }
      if ui.is_pressed(:down) { app.move_on_chart(1, 0) }
      if ui.is_pressed(:left) { app.move_on_chart(0, -1) }
      if ui.is_pressed(:right) { app.move_on_chart(0, 1) }
    }
    :variants => {
      help = if app.game.is_over() { "the letter" } else { "the game" }
      if ui.is_pressed(:enter, help: help) { app.chart = none }
    }
  }

  if app.game.is_over() {
    ending_keys(edit app)
  } else if ui.is_pressed(:char('f'), help: "close") or ui.is_pressed(:escape) {
    app.chart = none
  }
}

fn garden_keys(edit app: App) {
  proved require app.question is none

  // One press never decides on two plants.
  claim App.choose.calls.size <= ui.is_pressed.calls.count(call => call.result == true)

  // In the garden, the lens is only ever used on the plant that's up.
  claim before Lens.examine(_, at) { (old app).game.stage() == :choosing(at) }

  match app.game.stage() {
    :choosing(at) => {
      if ui.is_pressed(:char('e'), help: "eat it") {
        app.choose(:eat)
      } else if ui.is_pressed(:char('s'), help: "spare it to flower") {
        app.choose(:spare)
      } else if is_lens_wanted(app.lens, at) {
        app.lens.examine(at)
      }
    }
    :harvested => {
      if ui.is_pressed(:enter, help: "gather the seed") {
        app.end_season()
      } else if app.game.can_cross() and ui.is_pressed(:char('h'), help: "cross by hand") {
        app.screen = :crossing(Pairing(app.game.current()))
      }
    }
    :returned | :failed(_) => {}
  }
}

fn crossing_keys(edit app: App) {
  // Here the lens is only ever used on the plant that's shown.
  claim before Lens.examine(_, at) { old app.screen is :crossing(seen) and seen.shown == at }

  :crossing(pairing) = edit app.screen else panic("the crossing page isn't open")
  if ui.is_pressed(:char(' '), help: space_help(pairing)) { pairing.pick(edit app.game) }
  if not app.game.current().crosses.is_empty() and ui.is_pressed(:char('u'), help: "take back") {
    pairing.take_back(edit app.game)
  }

  if is_lens_wanted(app.lens, pairing.shown) { app.lens.examine(pairing.shown) }
  if ui.is_pressed(:left) { pairing.move(app.game.current(), :left) }
  if ui.is_pressed(:right) { pairing.move(app.game.current(), :right) }
  if ui.is_pressed(:enter, help: "done") or ui.is_pressed(:escape) { app.screen = :garden }
}

fn space_help(pairing: Pairing) -> Str {
  mother = pairing.mother else return "pick mother"
  if mother == pairing.shown { "let her go" } else { "pick father" }
}

// The key is only offered while the lens can show something new of this plant.
fn is_lens_wanted(lens: Lens, at: Size) -> Bool {
  lens.can_examine(at) and ui.is_pressed(:char('l'), help: "lens ({lens.looks_left()} left)")
}

fn ending_keys(edit app: App) {
  if ui.is_pressed(:char('n'), help: "new packet") { app.question = :really_restart(:new_packet) }
  if ui.is_pressed(:char('r'), help: "retry") { app.question = :really_restart(:same_packet) }
}

table warning(question: Question, packet: PacketNumber) -> Text {
  :really_choose(_, :too_few_parents) | _ => "It takes two plants to set seed. If you eat this one, the strain ends here."
  :really_choose(:eat, :seed_eaten)   | _ => "If you eat this one, you can't both feed the household and keep two plants to set seed."
  :really_choose(:spare, :seed_eaten) | _ => "If you spare this one, the household will go hungry again, and eat the seed."
  :really_restart(:new_packet)        | _ => "This is packet {packet}. If you borrow a new one, this letter and chart won't be kept."
  :really_restart(:same_packet)       | _ => "This is packet {packet}. If you retry it, this letter and chart won't be kept."
  :really_quit                        | _ => "If you quit now, this garden won't be saved."
}

fn ask(edit app: App) {
  if app.question is none { return }
  ui.dialog("question", "Are you sure?", gap: 1, () => {
    // It's read in here, so that no later run of this closure can answer it again.
    question = app.question else return
    ui.text(warning(question, app.game.packet_number))
    if ui.is_pressed(:char('y'), help: "yes") {
      match question {
        :really_choose(_, _) => app.confirm_choice()
        :really_restart(_) => app.confirm_restart()
        :really_quit => ui.quit()
      }
    }

    if ui.is_pressed(:char('n'), help: "no") or ui.is_pressed(:escape) { app.question = none }
    ui.key_help()
  })
}
