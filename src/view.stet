// Draws the screen, and hands each key to typing.stet.
import extra/term_ui as ui
import extra/tui { Frame }
import ./app { App }
import ./board
import ./help
import ./net_list
import ./paint
import ./saver { Saver }
import ./scene
import ./status
import ./typing { Typing, read_reports }

// This runs again after every key or timer, so the state only changes inside a handler.
pub fn show(edit app: App, edit typing: Typing) {
  if ui.every("beat", scene.beat_time) {
    app.beat()
    read_reports(edit app)
  }

  // The view also runs when a write ends, which starts this timer.
  if typing.is_waiting() and Saver.is_idle() and ui.every("disk", 1ms) { typing.go_on(edit app) }

  ui.with_size((columns, rows) => {
    is_hidden = columns < paint.columns or rows < paint.rows
    ui.intercept_keys(event => typing.receive(edit app, event, is_hidden))
    ui.canvas((edit frame) => if is_hidden or not typing.is_opening {
      draw(edit frame, app, is_hidden)
    })
  })
}

fn draw(edit screen: Frame, app: App, is_hidden: Bool) {
  screen.put_frame(0, 0, paint.blank((screen.columns, screen.rows)))
  if is_hidden {
    paint.centered(
      edit screen,
      screen.rows / 2,
      "Enlarge to {paint.columns}x{paint.rows}",
      paint.plain,
    )
    return
  }

  var stage = paint.blank((paint.columns, paint.rows))
  if app.mode is :reading_help {
    help.draw(edit stage)
  } else if app.mode is :choosing(marked) | :asking_to_drop(marked) {
    net_list.draw(edit stage, app, marked)
  } else {
    board.draw(edit stage, app.shown_scene(), app.has_teeth_bared and app.mode is :playing)
    status.draw(edit stage, app)
  }

  if app.is_not_saving { status.draw_not_saving(edit stage) }
  screen.put_frame((screen.columns - paint.columns) / 2, (screen.rows - paint.rows) / 2, stage)
}
