// Plays three games in a row in the built program, PROGRAM, on a terminal of its own.
import exec
import net
import settings
import tasks
import extra/tui

// A script can't import players.tests, which has these names for the other tests.
const right = "\x1b[C"
const escape = "\x1b"

// `screen` is a terminal emulator, on which the program's output is played.
type Player { terminal: net.ConnId, screen: tui.Pane }

fn Player.press(self, keys: Str) { @terminal.add(keys.bytes) }

fn Player.wait_for(edit self, text: Str) {
  while not @screen.frame(0).text().contains(text) {
    output = tasks.limit_waits(10s, () => @terminal.next()) catch _ { none }
    _ = @screen.push(output else panic("it didn't show {text}, but {@screen.frame(0).text()}"))
  }
}

fn Player.look_at_chart(edit self) {
  @press("f")
  @wait_for("• growing")
  @press("\r")
  @wait_for("Every variant, season by season")
  @press(escape)
}

fn Player.play_eight_seasons(edit self) {
  for season in 1..=8 {
    @wait_for("Season {season} of 8")
    @look_at_chart()
    @wait_for("Season {season} of 8")
    @press("ss{"e".repeat(14)}\r")
    @wait_for("The winter after season {season}")
    @press("\r")
  }

  // Two parents a year are far too few.
  @wait_for("REFUSED")
  @press("\r")
  @wait_for("The family chart")
}

fn Player.retry(edit self) {
  @press("r")
  @wait_for("This is packet 1.")
  @press("y")
}

fn Player.use_lens_and_lose(edit self) {
  @press("l")
  @wait_for("? You haven't seen this on another spared plant.")
  @press("{"ey".repeat(16)}\r\r")
  @wait_for("The strain ended here, and 36 variants went with it.")
  @press("\r")
  @wait_for("ended in season 1, and none of these variants went on.")
}

// The fullest page there is has 16 flowers and four crosses.
fn Player.cross_by_hand(edit self) {
  @press("{"s".repeat(16)}h{" {right} {right}".repeat(5)}")
  @wait_for("Flower 11 of 16")
  @wait_for("8 seeds are left to the bees.")

  // Escape has to arrive by itself.
  @press(escape)
  @wait_for("the bees are busy")
  @press("\r")
  @wait_for("Anouk with Arlo")
}

fn Player.quit(self) {
  @press("qy")

  // Read to the end, since the program can't end while the terminal's buffer is full.
  while tasks.limit_waits(10s, () => @terminal.next()) is not none {}
}

fn main() {
  program = settings.program("PROGRAM") else panic("PROGRAM isn't set")
  options = exec.Start {
    input: :terminal,
    output: :terminal,
    rows: 24,
    columns: 80,
    input_permit: exec.any_input(),
  }

  :started(child) = exec.start("{program} 1", options) else panic("it didn't start")
  terminal = Exec.stream(child, :input) else panic("it has no terminal")
  var player = Player { terminal, screen: tui.Pane.new(80, 24, 0) }
  player.wait_for("Save Seed or Eat It")
  player.press("\r")

  player.play_eight_seasons()
  player.retry()
  player.use_lens_and_lose()
  player.retry()
  player.cross_by_hand()

  player.quit()
  if not exec.wait_for_end(child) is :exited(0) { panic("it didn't end cleanly") }
}
