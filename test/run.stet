// Types into the built program, PROGRAM, on a terminal of its own, and checks what it draws.
import exec
import net
import settings
import tasks
import extra/tui

// Plays the program's output on `screen`, which is a terminal emulator, until that shows `text`.
fn wait_for(terminal: net.Conn, edit screen: tui.Pane, text: Str) {
  while not screen.frame(0).text().contains(text) {
    output = tasks.limit_waits(10s, () => terminal.next()) catch _ { none }
    _ = screen.push(output else panic("it didn't show {text}, but {screen.frame(0).text()}"))
  }
}

fn main() {
  program = settings.program("PROGRAM") else panic("PROGRAM isn't set")
  options = exec.Start {
    input: :terminal,
    output: :terminal,
    rows: 24,
    columns: 80,
    input_permit: exec.any_input(),
  }

  :started(child) = exec.start(program, options) else panic("it didn't start")
  terminal = Exec.stream(child, :input) else panic("it has no terminal")
  var screen = tui.Pane.new(80, 24, 0)
  wait_for(terminal, edit screen, "go on air")
  terminal.add("\t".bytes)
  wait_for(terminal, edit screen, "THE SCORE CHECK")
  terminal.add("\t".bytes)
  wait_for(terminal, edit screen, "THE MARKS")
  terminal.add("\r".bytes)
  wait_for(terminal, edit screen, "Pick a card")
  terminal.add("1w1w".bytes)
  wait_for(terminal, edit screen, "THE FOG PARTS")

  // A whole match of waffle leaves the most open, so it's the most work for the solver.
  terminal.add("1w".repeat(28).bytes)
  wait_for(terminal, edit screen, "0.0 out of 10")
  wait_for(terminal, edit screen, "fits your words    3'")
  wait_for(terminal, edit screen, "You called it Rovers")
  terminal.add("n1s".bytes)
  wait_for(terminal, edit screen, "Too soon!")
  terminal.add("1w1w1w1w1s".bytes)
  wait_for(terminal, edit screen, "If you've just joined us")

  // Apologize if that missed a goal. A swap before each call that's left then outlasts the deck.
  terminal.add(" 1d1d".bytes)
  wait_for(terminal, edit screen, "One swap a call!")
  terminal.add("1w1d".repeat(25).bytes)
  wait_for(terminal, edit screen, "FULL TIME")
  terminal.add("Q".bytes)

  // Read to the end, since it can't end while the terminal's buffer is full.
  while tasks.limit_waits(10s, () => terminal.next()) is not none {}
  if not exec.wait_for_end(child) is :exited(0) { panic("it didn't end cleanly") }
}
