// mouse-net
//
// Plays The Mouse and the Net on the terminal until the player quits.
import cli
import io
import screen_io { ScreenIo }
import settings
import terminal
import extra/term_ui as ui
import ./app { App }
import ./catalog
import ./progress { Progress }
import ./save_folder { SaveFolder, Trouble }
import ./saver { Saver }
import ./split_key { Keyboard }
import ./typing { Typing }
import ./view

// Nothing else writes the saved file, so that function's claims cover the whole program.
claim never uses files except [files.read, SaveFolder.save]

// Gnaw a fowler's net into pieces that the trapped doves can lift.
data Options {
  net: catalog.Number?,  // skip the opening page, and start at this net
  save: cli.File?,       // keep your place, tries and stars in this folder
}

Options is cli.Cli { net as "--net NUMBER", save as "--save FOLDER" }

// How long the program has to finish after a signal such as SIGTERM.
const time_to_stop = 5s

fn usual_folder() -> Path? {
  settings.path("XDG_DATA_HOME/mouse-net") else settings.path("HOME/.local/share/mouse-net")
}

// What the library keeps for the view, and puts back if the view panics.
data ViewState { app: App, typing: Typing }

// Saves before the game is shown, so that its first screen can say "Not saving", then all the
// while, and once more however it ends. Returns the App as it was then.
fn play(take app: App) -> (ui.Ending, App) {
  Saver.send(app.snapshot())
  var state = ViewState { app, typing: Typing.new(is_opening: true) }
  ending = ui.run(
    edit state,
    ui.Options {
      uses_mouse: false,
      uses_alt: false,
      redraw_on: saver.wake_up,
      // A key that waits for the disk goes on at the redraw after its write. The library would hold
      // that back until 16 ms after the last frame, which would slow every n, p, q and Enter.
      frame_interval: 1ms,
    },
    (edit draft, edit provider) => with ui.View = edit provider {
      view.show(edit draft.app, edit draft.typing)
    },
  )

  Saver.send(state.app.snapshot())
  (ending, state.app)
}

// Takes over the terminal, plays, and then puts the terminal back. Returns why the last write
// failed, if it did.
fn run_on_screen(edit app: App, folder: SaveFolder) -> (ui.Ending, Trouble?) {
  (outcome, received) = terminal.full_screen(time_to_stop, screen => with ScreenIo = screen.io() {
    ((ending, played), trouble) = saver.while_saving(folder, () => {
      with ScreenIo = Keyboard {} { play(copy app) }
    })

    app = played
    (ending, trouble)
  })

  // If a signal stopped the program, it exits by that signal once main has returned.
  if received is some(signal) { Signals.exit_with_signal(signal) }
  outcome
}

pub fn main() -> u8 {
  options = cli.read<Options>("mouse-net") catch e { return cli.report(e) }
  (folder, saved) = SaveFolder.open(options.save?.path() else usual_folder())
  var progress = saved else Progress.new(1)
  if options.net is some(net) { progress.move_to(net) }
  var app = App.new(progress)
  if options.net is none and saved is none { app.open_help() }
  (ending, trouble) = run_on_screen(edit app, folder) catch e {
    return io.report(1, "mouse-net: can't use the terminal: {e}")
  }

  if trouble is some(why) {
    Console.print(folder.explain(why))
    Console.print("To come back to this net, add --net {app.level.number}")
  }

  match ending {
    :quit => 0
    :interrupted => 130  // as a shell reports Ctrl-C
  }
}
