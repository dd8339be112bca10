// Types into the built program, PROGRAM, on a terminal of its own, and checks what it draws.
// Whole screens are tested in src/view.tests.
import exec
import net
import settings
import tasks
import extra/tui

// Plays the program's output on `screen`, which is a terminal emulator, until that shows `text`.
fn wait_for(terminal: net.Conn, edit screen: tui.Pane, text: Str) {
  while not screen.frame(0).text().contains(text) {
    output = tasks.limit_waits(10s, () => terminal.next()) catch _ { none }
    _ = screen.push(output else panic("it didn't show {text}, but {screen.frame(0).text()}"))
  }
}

fn main() {
  program = settings.program("PROGRAM") else panic("PROGRAM isn't set")
  options = exec.Start {
    input: :terminal,
    output: :terminal,
    rows: 24,
    columns: 80,
    input_permit: exec.any_input(),
  }

  :started(child) = exec.start(program, options) else panic("it didn't start")
  terminal = Exec.stream(child, :input) else panic("it has no terminal")
  var screen = tui.Pane.new(80, 24, 0)
  wait_for(terminal, edit screen, "Press any key to play.")
  terminal.add("\r".bytes)
  wait_for(terminal, edit screen, "Net 1:")
  terminal.add("ddD".bytes)
  wait_for(terminal, edit screen, "Every dove is free!")

  // Each of these nets is woven, solved and checked before it's shown.
  for number in 2..=200 {
    terminal.add("n".bytes)
    wait_for(terminal, edit screen, "Net {number}:")
  }

  // The solver uses floats, so the optimized program's net is pinned too.
  for part in [
    "[▼]═══════•┄┄┄┄┄┄┄┄•       (4)━━━━━━━•════════•┄┄┄┄┄┄┄(4)┄┄┄┄┄┄[▼]",
    "Your piece: 8 pegs · strength 34 · weight 47 + 1 for you",
    "This net can be cleared in 89.",
    "time 104",
  ] {
    wait_for(terminal, edit screen, part)
  }

  // Undo reaches back through 2,000 restarts, to the only try that took two steps.
  terminal.add("dar".bytes)
  for keys in ["dr", "uu"] {
    for _ in 0..10 {
      // Opening the rules shows that these keys have all been read.
      terminal.add("{keys.repeat(200)}?".bytes)
      wait_for(terminal, edit screen, "Press any key to play.")
      terminal.add("x".bytes)
      wait_for(terminal, edit screen, "time 104")
    }
  }

  terminal.add("uq".bytes)
  wait_for(terminal, edit screen, "Leave this try?")
  wait_for(terminal, edit screen, "time 102")
  terminal.add("y".bytes)

  // Read to the end, since it can't end while the terminal's buffer is full.
  while tasks.limit_waits(10s, () => terminal.next()) is not none {}
  if not exec.wait_for_end(child) is :exited(0) { panic("it didn't end cleanly") }
}
