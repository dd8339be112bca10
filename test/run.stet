// Types into the built program, PROGRAM, on a terminal of its own, and checks what it draws.
// Whole screens are tested in src/view.tests.
import io
import tasks
import /src/attempt { Step, Try }
import /src/catalog
import /src/progress { Progress, Score }
import /src/save_file
import ./visit { Visit, expect_within }

fn play_far(folder: Path) {
  var first = Visit.new(folder)
  first.press("", "Press any key to play.")
  first.press("\r", "Net 1:")
  first.press("ddD", "Every dove is free!")

  // Each of these nets is woven, solved and checked before it's shown.
  for number in 2..=200 { first.press("n", "Net {number}:") }

  // The solver uses floats, so the optimized program's net is pinned too.
  for part in [
    "[▼]═══════•┄┄┄┄┄┄┄┄•       (4)━━━━━━━•════════•┄┄┄┄┄┄┄(4)┄┄┄┄┄┄[▼]",
    "Your piece: 8 pegs · strength 34 · weight 47 + 1 for you",
    "This net can be cleared in 89.",
    "time 104",
  ] {
    first.press("", part)
  }

  first.press("da", "time 102")
  first.press("r", "time 104")
  first.press_often("dr", "time 104")
  first.end("q")

  // Undo reaches back through 2,000 saved restarts, to the only try that took two steps.
  var again = Visit.new(folder)
  again.press("", "Net 200:")
  again.press_often("uu", "time 104")
  again.press("u", "time 102")
  _ = tasks.sleep(1s)

  // That's on the disk a second later, and the folder is in use.
  var beside = Visit.new(folder)
  for part in ["Not saving", "time 102"] { beside.press("", part) }
  beside.press("q", "Leave this try?")
  beside.end("y")
  again.end("q")
}

// 500 nets are cleared and have a try waiting, and the next has a try of 2,000 steps. Making them
// all would take 20 s, so the first 500 borrow its net, which the program only sees by opening one.
fn long_career() -> Progress {
  puzzle = catalog.level(501).puzzle
  step = Step.move(puzzle.solution[0])
  score = Score { taken: puzzle.par, par: puzzle.par, given: puzzle.start.ticks_left }
  var progress = Progress.new(501)
  for net in 1..=500 {
    _ = progress.add_win(net, score)
    progress.set_try(net, Try { start: puzzle.start, steps: [step] })
  }

  steps = List.filled_by(2000, at => if at % 2 == 0 { step } else { :restart })
  progress.set_try(501, Try { start: puzzle.start, steps })
  progress
}

fn play_long_career(folder: Path) {
  io.make_folders("{folder}/mouse-net")
  io.save("{folder}/mouse-net/progress", save_file.encode(long_career()))
  var visit = Visit.new(folder)
  expect_within(1s, "starting", () => visit.press("", "Net 501:"))
  expect_within(1s, "opening the list", () => visit.press("m", "500 cleared · 1500 stars"))
  visit.press("m", "Net 501:")

  // A key that's held repeats about every 30 ms.
  expect_within(3s, "100 undos", () => visit.press("{"u".repeat(100)}?", "Press any key to play."))
  visit.press("xm", "► 501")

  // These are the player's own try, and those of the 100 nets before it.
  expect_within(3s, "101 drops", () => visit.press("x{"wx".repeat(100)}w", "► 400"))
  visit.end("q")

  saved = save_file.decode(io.read("{folder}/mouse-net/progress")) else panic("it doesn't open")
  if saved.tries.keys().sorted() != List.filled_by(400, at => at + 1) {
    panic("the tries that are left aren't those of nets 1 to 400")
  }

  if saved.bests != long_career().bests { panic("a best has changed") }
}

fn main() {
  io.with_temp_folder(folder => play_far(folder))
  io.with_temp_folder(folder => play_long_career(folder))
}
