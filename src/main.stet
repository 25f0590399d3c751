// save-seed
//
// Runs the game on the terminal until the player quits.
import cli
import io
import screen_io { ScreenIo }
import terminal
import extra/term_ui as ui
import ./app { App, any_packet }
import ./game { Game, PacketNumber }
import ./view

// The view has the claims about which keys decide on a plant, so nothing may go around it.
claim never uses Game.decide except [view.show]

// Save Seed or Eat It: a gardening game in which each plant is either dinner or a parent.
data Options {
  packet: PacketNumber?,  // borrow the packet with this number, and not a random one
}

Options is cli.Cli { packet as "PACKET" }

// How long the program has to finish after a signal such as SIGTERM.
const time_to_stop = 5s

// Takes over the terminal, runs the view until it ends, and then puts the terminal back.
fn run_on_screen(edit app: App) -> ui.Ending {
  (ending, received) = terminal.full_screen(time_to_stop, screen => with ScreenIo = screen.io() {
    ui.run(edit app, (edit draft, edit provider) => with ui.View = edit provider {
      view.show(edit draft)
    })
  })

  // If a signal stopped the program, it exits by that signal once main has returned.
  if received is some(signal) { Signals.exit_with_signal(signal) }
  ending
}

fn main() -> u8 {
  options = cli.read<Options>("save-seed") catch e { return cli.report(e) }
  var app = App.new(options.packet else any_packet())
  app.is_reading_rules = true
  ending = run_on_screen(edit app) catch e {
    return io.report(1, "save-seed: can't use the terminal: {e}")
  }

  match ending {
    :quit => 0
    :interrupted => 130  // as a shell reports Ctrl-C
  }
}
