// For the scripts: types into the built program, PROGRAM, on a terminal of its own.
import exec
import settings
import system
import tasks
import extra/tui

// How long the program may stay silent, even on a slow disk.
const patience = 30s

// One run of the program. `screen` is a terminal emulator.
pub type Visit { child: exec.Child, screen: tui.Pane }

pub fn program() -> Command { settings.program("PROGRAM") else panic("PROGRAM isn't set") }

// Starts the program, with this folder for the user's data.
pub fn Visit.new(folder: Path) -> Visit { Visit.of(program(), folder) }

pub fn Visit.of(command: Command, folder: Path) -> Visit {
  options = exec.Start {
    input: :terminal,
    output: :terminal,
    error: :terminal,
    settings: [exec.EnvVar { name: "XDG_DATA_HOME", value: system.any_setting(folder.display()) }],
    rows: 24,
    columns: 80,
    input_permit: exec.any_input(),
  }

  :started(child) = exec.start(command, options) else panic("it didn't start")
  Visit { child, screen: tui.Pane.new(80, 24, 0) }
}

// Types these keys, and plays the program's output on the screen until that shows `text`.
pub fn Visit.press(edit self, keys: Str, text: Str) {
  terminal = Exec.stream(@child, :input) else panic("it has no terminal")
  terminal.add(keys.bytes)
  while not @screen.frame(0).text().contains(text) {
    output = tasks.limit_waits(patience, () => terminal.next()) catch _ { none }
    _ = @screen.push(output else panic("it didn't show {text}, but {@screen.frame(0).text()}"))
  }
}

// Types these keys 2,000 times, each of which leaves the screen showing `text`.
pub fn Visit.press_often(edit self, keys: Str, text: Str) {
  for _ in 0..10 {
    // Opening the rules shows that these keys have all been read.
    @press("{keys.repeat(200)}?", "Press any key to play.")
    @press("x", text)
  }
}

// Types keys that end the game, and returns what it prints once it has left the screen.
pub fn Visit.end(take self, keys: Str, exit_code: Int = 0) -> ignorable Text {
  terminal = Exec.stream(@child, :input) else panic("it has no terminal")
  terminal.add(keys.bytes)

  // Read to the end, since it can't end while the terminal's buffer is full.
  while tasks.limit_waits(patience, () => terminal.next()) is some(output) {
    _ = @screen.push(output)
  }

  if exec.wait_for_end(@child) != :exited(exit_code) { panic("it didn't end cleanly") }
  @screen.frame(0).text().trim()
}

pub fn expect_within<E>(limit: Duration, job: Str, work: fn() fails E) {
  began = Clock.monotonic()
  work()
  taken = Clock.monotonic() - began
  Console.print("{job} took {taken}")
  if taken > limit { panic("{job} took {taken}") }
}
