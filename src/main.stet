// mouse-net
//
// Plays The Mouse and the Net on the terminal until the player quits.
import cli
import io
import screen_io { ScreenIo }
import terminal
import extra/term_ui as ui
import ./app { App }
import ./catalog
import ./progress { Progress }
import ./view

// Gnaw a fowler's net into pieces that the trapped doves can lift.
data Options {
  net: catalog.Number?,  // skip the opening page, and start at this net
}

Options is cli.Cli { net as "--net NUMBER" }

// How long the program has to finish after a signal such as SIGTERM.
const time_to_stop = 5s

// Takes over the terminal, runs the view until it ends, and then puts the terminal back.
fn run_on_screen(edit app: App) -> ui.Ending {
  (ending, received) = terminal.full_screen(time_to_stop, screen => with ScreenIo = screen.io() {
    ui.run(
      edit app,
      ui.Options { uses_mouse: false, uses_alt: false },
      (edit draft, edit provider) => with ui.View = edit provider { view.show(edit draft) },
    )
  })

  // If a signal stopped the program, it exits by that signal once main has returned.
  if received is some(signal) { Signals.exit_with_signal(signal) }
  ending
}

fn main() -> u8 {
  options = cli.read<Options>("mouse-net") catch e { return cli.report(e) }
  var app = App.new(Progress.new(options.net else 1))
  if options.net is none { app.open_help() }
  ending = run_on_screen(edit app) catch e {
    return io.report(1, "mouse-net: can't use the terminal: {e}")
  }

  // Nothing is saved, so this is how the player keeps their place.
  if app.level.number > 1 {
    Console.print("To come back to this net, add --net {app.level.number}")
  }

  match ending {
    :quit => 0
    :interrupted => 130  // as a shell reports Ctrl-C
  }
}
