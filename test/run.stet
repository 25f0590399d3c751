// Plays a whole game in the built program, PROGRAM, on a terminal of its own, with a look at the
// family chart each season, then one that's lost at once, and then a season with hand crosses.
import exec
import net
import settings
import tasks
import extra/tui

// Plays the program's output on `screen`, which is a terminal emulator, until that shows `text`.
fn wait_for(terminal: net.Conn, edit screen: tui.Pane, text: Str) {
  while not screen.frame(0).text().contains(text) {
    output = tasks.limit_waits(10s, () => terminal.next()) catch _ { none }
    _ = screen.push(output else panic("it didn't show {text}, but {screen.frame(0).text()}"))
  }
}

fn main() {
  program = settings.program("PROGRAM") else panic("PROGRAM isn't set")
  options = exec.Start {
    input: :terminal,
    output: :terminal,
    rows: 24,
    columns: 80,
    input_permit: exec.any_input(),
  }

  :started(child) = exec.start("{program} 1", options) else panic("it didn't start")
  terminal = Exec.stream(child, :input) else panic("it has no terminal")
  var screen = tui.Pane.new(80, 24, 0)
  wait_for(terminal, edit screen, "Save Seed or Eat It")
  terminal.add("\r".bytes)
  for season in 1..=8 {
    wait_for(terminal, edit screen, "Season {season} of 8")
    terminal.add("f".bytes)
    wait_for(terminal, edit screen, "• growing")
    terminal.add("\r".bytes)
    wait_for(terminal, edit screen, "Every variant, season by season")
    terminal.add("\x1b".bytes)
    wait_for(terminal, edit screen, "Season {season} of 8")
    terminal.add("ss{"e".repeat(14)}\r".bytes)
    wait_for(terminal, edit screen, "The winter after season {season}")
    terminal.add("\r".bytes)
  }

  // Two parents a year are far too few.
  wait_for(terminal, edit screen, "REFUSED")
  terminal.add("\r".bytes)
  wait_for(terminal, edit screen, "The family chart")
  terminal.add("r".bytes)
  wait_for(terminal, edit screen, "This is packet 1.")
  terminal.add("yl".bytes)
  wait_for(terminal, edit screen, "? You haven't seen this on another spared plant.")
  terminal.add("{"ey".repeat(16)}\r\r".bytes)
  wait_for(terminal, edit screen, "The strain ended here, and 36 variants went with it.")
  terminal.add("\r".bytes)
  wait_for(terminal, edit screen, "ended in season 1, and none of these variants went on.")
  terminal.add("ry".bytes)

  // The fullest page there is has 16 flowers and four crosses. Escape has to arrive by itself.
  terminal.add("{"s".repeat(16)}h{" \x1b[C \x1b[C".repeat(5)}".bytes)
  wait_for(terminal, edit screen, "Flower 11 of 16")
  wait_for(terminal, edit screen, "8 seeds are left to the bees.")
  terminal.add("\x1b".bytes)
  wait_for(terminal, edit screen, "the bees are busy")
  terminal.add("\r".bytes)
  wait_for(terminal, edit screen, "Anouk with Arlo")
  terminal.add("qy".bytes)

  // Read to the end, since it can't end while the terminal's buffer is full.
  while tasks.limit_waits(10s, () => terminal.next()) is not none {}
  if not exec.wait_for_end(child) is :exited(0) { panic("it didn't end cleanly") }
}
