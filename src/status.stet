// Draws what's above and below the net: the fowler on his way, a message, and the keys.
import extra/tui { Frame }
import ./app { App }
import ./board
import ./game { Ending }
import ./paint
import ./pieces { Piece, mouse_weight }

const path_row = 1
const scales_row = 20
const message_row = 21
const legend_row = 22
const keys_row = 23

// The fowler walks from the first of these columns to the second.
const path_start = 2
const path_end = 62

pub fn draw(edit stage: Frame, app: App) {
  draw_fowler(edit stage, app.game.ticks_left, app.start.ticks_left)
  if app.game.ending() is none { draw_scales(edit stage, app.game.survey()[app.game.mouse]) }
  draw_message(edit stage, app)
  board.draw_legend(edit stage, legend_row)
  paint.centered(
    edit stage,
    keys_row,
    "arrows run · Shift or Space + arrow gnaws · q quit",
    paint.faint,
  )
}

fn draw_fowler(edit stage: Frame, ticks_left: Size, ticks_given: Size) {
  style = if ticks_left * 5 <= ticks_given { paint.alarm } else { paint.notice }
  ahead = ((path_end - path_start) * ticks_left).ceil_div(ticks_given)
  stage.put(path_end - ahead, path_row, "FOWLER►", style)
  stage.put(path_end - ahead + 7, path_row, "·".repeat(ahead), paint.faint)
  stage.put(path_end + 7, path_row, "# time {ticks_left}", style)
}

// Shows the sums that decide whether the mouse's piece lifts.
fn draw_scales(edit stage: Frame, piece: Piece) {
  pegs = if piece.pegs == 0 { "no peg" } else { piece.pegs.with_noun("peg", "pegs") }
  load = "{piece.weight - mouse_weight} + {mouse_weight} for you"
  text = "Your piece: {pegs} · strength {piece.strength} · weight {load}"
  paint.centered(edit stage, scales_row, text, paint.plain)
}

table announce(ending: Ending) -> Str {
  :cleared     => "Every dove is free!"
  :carried_off => "Up you go! But there are doves still under the net."
  :cut_off     => "You've cut your last way to a dove that can't lift its piece."
  :too_weak    => "The doves that are left are too weak without their friends."
  :marooned    => "You've cut every cord around you, and your dove can't lift off."
  :caught      => "The fowler is back."
}

fn draw_message(edit stage: Frame, app: App) {
  (text, style) = if app.game.ending() is some(ending) {
    (announce(ending), if ending is :cleared { paint.cheer } else { paint.alarm })
  } else if app.refusal == :no_cord {
    ("There's no cord that way.", paint.notice)
  } else if app.refusal == :no_time {
    ("There isn't time left to gnaw through that.", paint.notice)
  } else if app.has_teeth_bared {
    ("Gnaw which way? Space cancels.", paint.notice)
  } else {
    return
  }

  paint.centered(edit stage, message_row, text, style)
}
