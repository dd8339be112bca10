// For the tests in this folder, which start the real main again and again on a simulated machine.
import extra/tui
import server/scenarios { HostProcess, start_command }
import /src/main

pub const saved_folder = "/home/ann/.local/share/mouse-net"
pub const saved_file = "/home/ann/.local/share/mouse-net/progress"
pub const rules = "Press any key to play."
pub const leaves_screen = "\x1b[?1049l"

pub fn at_home(scene: fn()) {
  scenarios.run(main.main, autostart: false, settings: ["HOME=/home/ann"], scene)
}

// One run of the game, on a terminal of its own.
pub type Visit { pub process: HostProcess }

pub fn launch(arguments: Str, expected: [Str]) -> Visit {
  game = Visit { process: start_command(arguments, has_terminal: true) }
  game.press("", expected)
  game
}

pub fn Visit.screen(self) -> Text {
  var pane = tui.Pane.new(80, 24, 0)
  _ = pane.push(@process.terminal_output().bytes)
  pane.frame(0).text()
}

// Types the keys, and checks that the screen then has each of these texts. Returns the screen.
pub fn Visit.press(self, keys: Str, expected: [Str]) -> ignorable Text {
  @process.type_text(keys)
  scenarios.wait(200ms)
  screen = @screen()
  for text in expected { expect screen.contains(text) }
  screen
}

// Types these keys a fifth of a second apart.
pub fn Visit.tap(self, keys: Str) {
  for key in keys.chars { @press("{key}", []) }
}

// Shrinks the terminal, types these keys, and enlarges it half a second later.
pub fn Visit.tap_unseen(self, keys: Str) {
  @process.resize(60, 20)
  @press("", ["Enlarge to 80x24"])
  @tap(keys)
  scenarios.wait(300ms)
  @process.resize(80, 24)
  @press("", [])
}

// Types keys that end the game, and returns what it prints once it has left the screen.
pub fn Visit.end(self, keys: Str, exit_code: Int = 0) -> ignorable Text {
  @process.type_text(keys)
  expect @process.wait_for_exit(1s) == exit_code
  @screen().trim()
}

// Returns the saved file from another folder, where net 1 has been cleared.
pub fn make_backup() -> List<u8> {
  launch("--save other --net 1", []).end("ddDq")
  scenarios.read_file_bytes("other/progress") else panic("it wasn't saved")
}

// The simulated disk can take a second to answer a call that it had stalled.
pub fn end_stall(next: scenarios.DiskFault) {
  scenarios.set_disk_fault(next)
  scenarios.wait(2s)
}
