// When each key takes effect. Keys are read as they're typed, even while an earlier one waits for
// the disk, since only then can the game tell whether it was hidden.
//
// The view hands each key to `receive`. That loses it if it's part of a split key (split_key.stet)
// or means nothing while the game is hidden (keystroke.stet), and otherwise puts it in a backlog.
// `go_on` takes it from there in its turn, has controls.stet act on it, and sends what has changed
// to be saved.
import screen_io { ScreenIo }
import extra/term_ui as ui
import extra/tui { Event }
import ./app { App }
import ./controls
import ./keystroke { Keystroke, key_of }
import ./saver { Saver }
import ./split_key { TailFilter }

const ctrl_c = Event.key(:char('c'), :ctrl)
const ctrl_l = Event.key(:char('l'), :ctrl)
const ctrl_z = Event.key(:char('z'), :ctrl)

pub type Typing {
  // The keys that haven't taken effect yet, oldest first. The first is waiting for the disk.
  backlog: Deque<Keystroke> = Deque(),
  // Whether the first of them has had the saved file checked.
  has_sent_check: Bool = false,
  // Whether all keys are waiting for the game's first write.
  pub readonly is_opening: Bool = false,
  tail_filter: TailFilter = TailFilter.new(),
}

pub fn Typing.new(is_opening: Bool = false) -> Typing { Typing { is_opening } }

pub fn Typing.is_waiting(self) -> Bool { @is_opening or not @backlog.is_empty() }

// Takes a key that has just been typed. Returns false to leave it to the library, which ends the
// view at Ctrl-C and redraws it at Ctrl-L.
pub fn Typing.receive(edit self, edit app: App, event: Event, is_hidden: Bool) -> Bool {
  // A key that's typed while the game is hidden isn't acted on or kept, but for these three.
  claim if is_hidden and key_of(event)?.0 != :char('q') and event != ctrl_c and event != ctrl_z {
    identical(app, old app) and identical(@backlog, old @backlog)
  }

  // The game only stops reading keys in order to end.
  claim if event != ctrl_c { Saver.catch_up never called }

  if event == ctrl_c {
    while @is_waiting() and not app.has_quit and Saver.catch_up() is :done { @go_on(edit app) }
    return app.has_quit
  }

  // What's typed after Ctrl-Z is meant for the shell.
  is_suspending = @backlog.last()?.event == ctrl_z
  is_lost = @tail_filter.swallows(event)
  stroke = Keystroke { event, is_hidden }
  is_wanted = event == ctrl_z or (not is_lost and stroke.command() is not none)
  if is_wanted and not is_suspending {
    @backlog.push_back(stroke)
    @go_on(edit app)
  }

  event != ctrl_l
}

// Acts on the keys in order, until one has to wait for the disk.
//
// A try is at stake until its write is known to have worked, so a key that leaves or drops it
// waits for that. No report on it is then left to come, which could bring a dropped try back.
// Ctrl-Z waits too, since a game that's suspended may be killed.
pub fn Typing.go_on(edit self, edit app: App) {
  if @is_opening and not has_caught_up(edit app) { return }
  @is_opening = false

  while not app.has_quit and @backlog.first() is some(stroke) {
    if stroke.event == ctrl_z or controls.needs_disk(app, stroke) {
      // The file that held the try may have been replaced or removed since.
      if not @has_sent_check and app.attempt.is_unfinished() and not app.is_not_saving {
        Saver.send(app.snapshot())
      }

      @has_sent_check = true
      if not has_caught_up(edit app) { return }
    }

    act(edit app, stroke)
    _ = @backlog.pop_front()
    @has_sent_check = false
  }
}

pub fn read_reports(edit app: App) {
  for report in Saver.take_reports() { app.note_write(report) }
}

// Takes in the reports on writes, and returns whether there are none still to come.
fn has_caught_up(edit app: App) -> Bool {
  is_idle = Saver.is_idle()
  read_reports(edit app)
  is_idle
}

fn act(edit app: App, stroke: Keystroke) {
  before = app.snapshot()
  controls.handle(edit app, stroke)
  after = app.snapshot()
  if after != before { Saver.send(after) }

  if stroke.event == ctrl_z {
    _ = ScreenIo.suspend()
    ui.repaint()
  }
}
