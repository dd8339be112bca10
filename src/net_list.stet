// Draws the list of nets, with the best and any waiting try for each.
import extra/tui { Frame }
import ./app { App }
import ./catalog { Number }
import ./paint
import ./progress { Progress }
import ./status

const heading_row = 1
const first_row = 3
const nets_shown = 19
const question_row = 22
const keys_row = 23

const name_width = 23
const best_width = 12
const record_width = 21

const key_line = "up/down by 1 · left/right by 10 · Enter opens · x drops a try · m back · q quit"
const question = "Drop this try? y drops it, any other key keeps it."

pub fn draw(edit stage: Frame, app: App, marked: Number) {
  progress = app.snapshot()
  stars = progress.bests.values().sum(best => best.stars())
  heading = "{progress.bests.size} cleared · {stars} {if stars == 1 { "star" } else { "stars" }}"
  paint.centered(edit stage, heading_row, heading, paint.notice)

  // The mark keeps to the middle row, except near the ends.
  first = (marked - nets_shown / 2).clamp(1, Int.max_value() - (nets_shown - 1))
  number_width = max("{first + (nets_shown - 1)}".size, 8)
  for row in 0..nets_shown {
    net = first + row
    (mark, style) = if net == marked { ("►", paint.cheer) } else { (" ", paint.plain) }
    number = "{net}"
    line = " ".repeat(number_width - number.size) + "{mark} {number}  {describe(progress, net)}"
    stage.put(0, first_row + row, line, style)
  }

  if app.mode is :asking_to_drop(_) {
    paint.centered(edit stage, question_row, question, paint.alarm)
  }

  paint.centered(edit stage, keys_row, key_line, paint.faint)
}

fn describe(progress: Progress, net: Number) -> Text {
  record = if progress.bests.get(net) is some(best) {
    "{status.describe_best(best).pad_end(best_width)}  par {best.par}"
  } else {
    ""
  }

  waiting = if progress.tries.has(net) { "waiting" } else { "" }
  "{catalog.title(net).pad_end(name_width)}  {record.pad_end(record_width)}  {waiting}"
}
