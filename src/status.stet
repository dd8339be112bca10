// Draws what's above and below the net: the fowler on his way, a message, and the keys.
import extra/tui { Frame }
import ./app { App }
import ./board
import ./game { Ending, Game }
import ./paint
import ./pieces { Piece, mouse_weight }
import ./progress { Score }
import ./scene { Scene }

const title_row = 0
const path_row = 1
const warning_row = 2
const scales_row = 20
const message_row = 21
const legend_row = 22
const keys_row = 23

// The fowler walks from the first of these columns to the second.
const path_start = 2
const path_end = 62

const keys = "arrows run · Shift/Space gnaws · u undo · r restart · m nets · ? help · q quit"

pub fn draw(edit stage: Frame, app: App) {
  scene = app.shown_scene()
  flock_start = draw_flock(edit stage, scene.game)
  draw_title(edit stage, app, room: flock_start - path_start - 1)
  draw_fowler(edit stage, scene, app.level.puzzle.start.ticks_left)
  if app.mode is :watching(_) {
    paint.centered(
      edit stage,
      scales_row,
      "Here's one way, in {app.level.puzzle.par}.",
      paint.notice,
    )
    paint.centered(
      edit stage,
      message_row,
      "Press any key to go back to your own try.",
      paint.plain,
    )
  } else if scene.game.ending() is some(ending) {
    draw_ending(edit stage, app, ending)
  } else {
    draw_scales(edit stage, scene.game.survey()[scene.game.mouse])
    draw_advice(edit stage, app)
  }

  if app.mode is :asking(_) { draw_question(edit stage) }
  board.draw_legend(edit stage, legend_row)
  paint.centered(edit stage, keys_row, keys, paint.faint)
}

// Every screen leaves this corner free.
pub fn draw_not_saving(edit stage: Frame) {
  warning = "Not saving"
  stage.put(paint.columns - 1 - warning.size, warning_row, warning, paint.alarm)
}

// A far net's number can leave too little room for both its name and its best.
fn draw_title(edit stage: Frame, app: App, room: Int) {
  best = if app.best() is some(score) { "  {describe_best(score)}" } else { "" }
  named = "Net {app.level.number}: {app.level.title}"
  title = if (named + best).char_count() <= room { named } else { "Net {app.level.number}" }
  stage.put(path_start, title_row, title, paint.plain)
  stage.put(path_start + title.char_count(), title_row, best, paint.notice)
}

// Shows a bird for each dove that has flown, and a dot for each that hasn't. Returns the column
// where it starts.
fn draw_flock(edit stage: Frame, game: Game) -> Int {
  doves = game.net.knots.count(knot => knot.has_dove())
  trapped = game.trapped_doves(game.survey()).size
  left = paint.columns - 1 - 2 * doves
  stage.put(left - 7, title_row, "freed", paint.faint)
  stage.put(left, title_row, "· ".repeat(doves), paint.faint)
  stage.put(left, title_row, "v ".repeat(doves - trapped), paint.dove)
  left - 7
}

fn draw_fowler(edit stage: Frame, scene: Scene, ticks_given: Size) {
  ticks_left = scene.game.ticks_left
  style = if ticks_left * 5 <= ticks_given { paint.alarm } else { paint.notice }
  ahead = ((path_end - path_start) * (ticks_left + scene.fowler_lag)).ceil_div(ticks_given)
  stage.put(path_end - ahead, path_row, "FOWLER►", style)
  stage.put(path_end - ahead + 7, path_row, "·".repeat(ahead), paint.faint)
  stage.put(path_end + 7, path_row, " time {ticks_left}", style)
}

// Shows the sums that decide whether the mouse's piece lifts.
fn draw_scales(edit stage: Frame, piece: Piece) {
  pegs = if piece.pegs == 0 { "no peg" } else { piece.pegs.with_noun("peg", "pegs") }
  load = "{piece.weight - mouse_weight} + {mouse_weight} for you"
  text = "Your piece: {pegs} · strength {piece.strength} · weight {load}"
  paint.centered(edit stage, scales_row, text, paint.plain)
}

table announce(ending: Ending) -> Str {
  :cleared     => "Every dove is free!"
  :carried_off => "Up you go! But there are doves still under the net."
  :cut_off     => "You've cut your last way to a dove that can't lift its piece."
  :too_weak    => "The doves that are left are too weak without their friends."
  :marooned    => "You've cut every cord around you, and your dove can't lift off."
  :caught      => "The fowler is back."
}

fn stars(score: Score) -> Text { "★".repeat(score.stars()) + "☆".repeat(3 - score.stars()) }

pub fn describe_best(best: Score) -> Text { "{stars(best)} best {best.taken}" }

fn draw_ending(edit stage: Frame, app: App, ending: Ending) {
  if ending is :cleared {
    score = app.score()
    verdict = "{stars(score)} You took {score.taken}, and par is {score.par}."
    paint.centered(edit stage, scales_row, "{announce(ending)} {verdict}", paint.cheer)
    best = app.best() else panic("a net that has been won has a best")
    standing = if app.is_at_new_best() { "New best!" } else { "Your best is {best.taken}." }
    paint.centered(edit stage, message_row, "{standing} Press Enter for the next net.", paint.plain)
  } else {
    paint.centered(edit stage, scales_row, announce(ending), paint.alarm)
    paint.centered(
      edit stage,
      message_row,
      "Press u to take back a move, Enter to start again, or v to see it done.",
      paint.plain,
    )
  }
}

// It takes the place of whatever message is there.
fn draw_question(edit stage: Frame) {
  stage.put_frame(0, message_row, paint.blank((paint.columns, 1)))
  paint.centered(
    edit stage,
    message_row,
    "Leave this try? y leaves, any other key stays.",
    paint.alarm,
  )
}

fn draw_advice(edit stage: Frame, app: App) {
  (text, style) = if app.refusal == :no_cord {
    ("There's no cord that way.", paint.alarm)
  } else if app.refusal == :no_time {
    ("There isn't time left to gnaw through that.", paint.alarm)
  } else if app.has_teeth_bared {
    ("Gnaw which way? Space cancels.", paint.cheer)
  } else {
    (app.level.hint[..], paint.notice)
  }

  paint.centered(edit stage, message_row, text, style)
}
