// Which screen is shown, and what each key does there.
import extra/term_ui as ui
import extra/tui { Frame }
import ./app { App, any_packet }
import ./family_screen
import ./garden_screen
import ./paint { page_columns, page_rows }
import ./variants_screen
import ./verdict_screen
import ./winter_screen

// This runs again after every key, so change the state only inside a handler.
pub fn show(edit app: App) {
  ui.with_size((columns, rows) => {
    // The game's keys are off here, so that nobody eats a plant that they can't see.
    if columns < page_columns or rows <= page_rows {
      ui.text("The garden needs {page_columns} columns and {page_rows + 1} rows.")
      if ui.is_pressed(:char('q'), help: "quit") { ui.quit() }
      return ui.key_help()
    }

    margins = ((columns - page_columns) / 2, (rows - page_rows - 1) / 2)
    ui.column(padding: margins, () => {
      ui.canvas(height: :fixed(page_rows), (edit page) => draw(edit page, app))
      handle_keys(edit app)
      if ui.is_pressed(:char('q'), help: "quit") { ui.quit() }
      ui.row(padding: (1, 0), () => ui.key_help())
    })
  })
}

fn draw(edit page: Frame, app: App) {
  match app.screen {
    :garden => garden_screen.draw(edit page, app.game, app.lens)
    :winter => winter_screen.draw(edit page, app.game)
    :verdict => verdict_screen.draw(edit page, app.game)
    :family => family_screen.draw(edit page, app.game, app.chosen)
    :variants => variants_screen.draw(edit page, app.game)
  }
}

fn handle_keys(edit app: App) {
  match app.screen {
    :garden => garden_keys(edit app)
    :winter => if ui.is_pressed(:enter, help: "go on to spring") { app.end_winter() }
    :verdict => {
      if ui.is_pressed(:enter, help: "family chart") { app.open_family_chart() }
      ending_keys(edit app)
    }
    :family => {
      if ui.is_pressed(:enter, help: "every variant") { app.screen = :variants }
      if ui.is_pressed(:up) { app.move_on_chart(-1, 0) }
      if ui.is_pressed(:down) { app.move_on_chart(1, 0) }
      if ui.is_pressed(:left) { app.move_on_chart(0, -1) }
      if ui.is_pressed(:right) { app.move_on_chart(0, 1) }
      ending_keys(edit app)
    }
    :variants => {
      if ui.is_pressed(:enter, help: "the letter") { app.screen = :verdict }
      ending_keys(edit app)
    }
  }
}

fn garden_keys(edit app: App) {
  match app.game.stage() {
    :choosing(at) => {
      if ui.is_pressed(:char('e'), help: "eat it") { app.game.decide(:eat) }
      if ui.is_pressed(:char('s'), help: "spare it to flower") { app.game.decide(:spare) }
      if app.lens.can_examine(at)
          and ui.is_pressed(:char('l'), help: "lens ({app.lens.looks_left()} left)") {
        app.lens.examine(at)
      }
    }
    :harvested => if ui.is_pressed(:enter, help: "gather the seed") { app.end_season() }
    :returned | :failed(_) => {}
  }
}

fn ending_keys(edit app: App) {
  if ui.is_pressed(:char('n'), help: "new packet") { app = App.new(any_packet()) }
  if ui.is_pressed(:char('r'), help: "retry") { app = App.new(app.game.packet_number) }
}
