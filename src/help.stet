// Draws the opening page, which has the story, the rules and most of the keys. Enter and x
// are named on the screens where they work.
import extra/tui { Frame }
import ./board
import ./paint

const story = [
  "The doves are under the fowler's net, and you are their friend the mouse.",
  "A piece of net lifts once it has no peg, if the strength of its doves",
  "covers its weights, and 1 more if you're aboard. You can't walk a cut cord.",
  "The fowler only walks while you move. A step takes 1, and gnawing takes more.",
]

const keys = [
  ("arrows, WASD or HJKL", "run along a cord"),
  ("Shift + a direction", "gnaw through it (or Space, then a direction)"),
  ("u or Backspace", "take back a move or a restart"),
  ("r", "start this net again"),
  ("v", "see it done"),
  ("n, p", "go to the next or the previous net"),
  ("m", "open the list of nets, with your stars"),
  ("q", "quit"),
]

pub fn draw(edit stage: Frame) {
  paint.centered(edit stage, 1, "T H E   M O U S E   A N D   T H E   N E T", paint.notice)
  draw_picture(edit stage, 19, 3)
  for at, line in story { paint.centered(edit stage, 7 + at, line, paint.plain) }
  board.draw_legend(edit stage, 12)
  for at, (key, meaning) in keys {
    stage.put(7, 14 + at, key.pad_start(20), paint.notice)
    stage.put(30, 14 + at, meaning, paint.plain)
  }

  paint.centered(edit stage, 23, "Press any key to play.", paint.cheer)
}

fn draw_picture(edit stage: Frame, x: Int, y: Int) {
  stage.put(x + 25, y, `\2/      \3/`, paint.dove)
  stage.put(x + 28, y, "━━━━━━", paint.twine)
  stage.put(x + 26, y + 1, "┆        ┆", paint.thread)
  stage.put(x, y + 2, "[▼]", paint.peg)
  stage.put(x + 3, y + 2, "═════════", paint.rope)
  stage.put(x + 12, y + 2, "~(E:>", paint.mouse)
  stage.put(x + 17, y + 2, "~     ~", paint.faint)
  stage.put(x + 25, y + 2, "(1)┄┄┄┄┄┄(4)", paint.weight)
  stage.put(x + 28, y + 2, "┄┄┄┄┄┄", paint.thread)
}
