// Plays the real view for other tests. A Session runs it with no terminal.
import screen_io { ScreenIo }
import extra/term_ui as ui
import extra/tui { Frame }
import ./app { App }
import ./catalog { Number }
import ./game { Move }
import ./net { Direction }
import ./progress { Progress }
import ./saver { Report, Saver }
import ./scene
import ./split_key { MiddleBuffer }
import ./typing { Typing }
import ./view

// Stands in for the disk, and reports on each write at once.
pub data FakeSaver { works: Bool = true, reports: List<Report> = [] }

FakeSaver is Saver {
  fn send(edit self, take progress: Progress) {
    @reports.push(if @works { :written(progress) } else { :failed })
  }

  fn is_idle(self) -> Bool { true }

  fn catch_up(self) -> Saver.catch_up { :done }

  fn take_reports(edit self) -> List<Report> { replace(edit @reports, []) }
}

// A terminal whose shell resumes the game as soon as it's suspended.
data QuickShell {}

QuickShell is ScreenIo {
  fn suspend(self) -> ScreenIo.suspend { :resumed }

  forward size, palette, is_full_screen, hold, release, draw, write, read, wait_for_resize
}

pub type Player {
  pub readonly app: App,
  pub saver: FakeSaver = FakeSaver {},
  typing: Typing = Typing.new(),
  middle_buffer: MiddleBuffer = MiddleBuffer.new(),
  session: ui.Session,
}

pub fn Player.new(number: Number, size: (Int, Int) = (80, 24)) -> Player {
  Player { app: App.new(Progress.new(number)), session: ui.Session.new(size) }
}

// A player who takes up a game from here, on a terminal of their own.
pub fn Player.of(take app: App, can_save: Bool = true) -> Player {
  Player { app, saver: FakeSaver { works: can_save }, session: ui.Session.new((80, 24)) }
}

// A player whose game can't save, so that tries are at stake.
pub fn Player.unsaved(number: Number) -> Player {
  var app = App.new(Progress.new(number))
  app.note_write(:failed)
  Player.of(app, can_save: false)
}

// Returns the player once these keys have been typed, and the animations have ended.
pub fn Player.after(take self, keys: Str) -> Player {
  _ = @press(keys)
  _ = @settle()
  self
}

// Returns the screen just after these keys are typed at this net, or this many beats later.
pub fn screen_after(
  number: Number,
  keys: Str,
  size: (Int, Int) = (80, 24),
  beats: Int = 0,
) -> Text {
  var player = Player.new(number, size)
  screen = player.press(keys)
  if beats == 0 { screen } else { player.wait(beats) }
}

pub fn Player.frame(edit self) -> Frame {
  @session.render(
    (edit provider) => with ui.View = edit provider, Saver = edit @saver, ScreenIo = QuickShell {} {
      view.show(edit @app, edit @typing)
    }
  )
}

// Types these keys, and returns the text on the screen.
pub fn Player.press(edit self, keys: Str) -> Text {
  @middle_buffer.push(keys)
  @session.send_keys(@middle_buffer.take_ready(Size.largest()).utf8_lossy())
  @frame().text()
}

// The screen isn't drawn until the next call, so keys can arrive right behind the new size.
pub fn Player.resize(edit self, size: (Int, Int)) { @session.resize(size) }

pub fn Player.has_quit(self) -> Bool { @session.has_quit() }

pub fn Player.wait(edit self, beats: Int) -> Text {
  for _ in 0..beats {
    @session.advance(scene.beat_time)
    _ = @press("")
  }

  @press("")
}

// Returns the screen once the animations have ended, without drawing those in between.
pub fn Player.settle(edit self) -> Text {
  while @app.attempt.scene.fowler_lag > 0
      or @app.attempt.scene.gnawed is not none
      or not @app.attempt.scene.flights.is_empty() {
    @app.beat()
  }

  @press("")
}

// Three ways to clear net 5, whose par is 20.
pub const win_in_20 = "sdWASdWSdWSD"
pub const win_in_22 = "sw{win_in_20}"
pub const win_in_28 = "swswswsw{win_in_20}"

// Each form of a key that begins with Esc and ends in a letter.
pub const sequences: List<Text> = [
  "\x1b[A", "\x1b[B", "\x1b[C", "\x1b[D",  // arrows
  "\x1bOA", "\x1bOB", "\x1bOC", "\x1bOD",
  "\x1b[a", "\x1b[d", "\x1b[1;2A", "\x1b[1;2D", "\x1bO2A",  // with Shift
  "\x1bOa", "\x1b[1;5D",                                    // with Ctrl
  "\x1b[H", "\x1bOP", "\x1bOQ", "\x1b[[A", "\x1bOM",        // Home, F1, F2, F1 and Enter
]

// Returns the keys that make these moves.
pub fn keys_for(moves: [Move]) -> Text {
  moves
    .map(move => {
      keys = if move.action is :gnaw { "WSAD" } else { "wsad" }
      "{Char(keys[Int(move.direction)])}"
    })
    .join("")
}

// Returns the moves that these keys make.
pub fn moves_for(keys: Str) -> List<Move> {
  keys.bytes.map(key => Move {
    action: if key is 'A'..='Z' { :gnaw } else { :run },
    direction: Direction.all["wsad".find(key.lower_ascii()) else panic("it isn't a direction")],
  })
}
