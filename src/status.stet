// Draws what's above and below the net: the fowler on his way, a message, and the keys.
import extra/tui { Frame }
import ./app { App }
import ./board
import ./game { Refusal }
import ./paint

const path_row = 1
const message_row = 21
const legend_row = 22
const keys_row = 23

// The fowler walks from the first of these columns to the second.
const path_start = 2
const path_end = 62

pub fn draw(edit stage: Frame, app: App) {
  draw_fowler(edit stage, app.game.ticks_left, app.start.ticks_left)
  draw_message(edit stage, app)
  board.draw_legend(edit stage, legend_row)
  paint.centered(
    edit stage,
    keys_row,
    "arrows run · Shift or Space + arrow gnaws · q quit",
    paint.faint,
  )
}

fn draw_fowler(edit stage: Frame, ticks_left: Size, ticks_given: Size) {
  style = if ticks_left * 5 <= ticks_given { paint.alarm } else { paint.notice }
  ahead = ((path_end - path_start) * ticks_left).ceil_div(ticks_given)
  stage.put(path_end - ahead, path_row, "FOWLER►", style)
  stage.put(path_end - ahead + 7, path_row, "·".repeat(ahead), paint.faint)
  stage.put(path_end + 7, path_row, "# time {ticks_left}", style)
}

table explain(refusal: Refusal) -> Str {
  :no_cord => "There's no cord that way."
  :no_time => "There isn't time left to gnaw through that."
}

fn draw_message(edit stage: Frame, app: App) {
  if app.refusal is some(refusal) {
    paint.centered(edit stage, message_row, explain(refusal), paint.notice)
  } else if app.has_teeth_bared {
    paint.centered(edit stage, message_row, "Gnaw which way? Space cancels.", paint.notice)
  }
}
