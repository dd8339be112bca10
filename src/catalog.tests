fn par_and_time(number: Number) -> (Int, Int) {
  found = level(number).puzzle
  (found.par, found.start.ticks_left)
}

// Each lesson is solved the way that it means to teach, by gnawing only thread.
test par_and_time {
  1 => (4, 7)    // 1 thread and 2 runs
  2 => (11, 18)  // 4 threads and 3 runs
  3 => (15, 24)  // 4 threads and 7 runs
  4 => (10, 16)  // 3 threads and 4 runs
  5 => (20, 32)  // 8 threads and 4 runs
  6 => (17, 28)  // 5 threads and 7 runs
}

test "every hint fits on the screen" {
  expect lessons.all.all(lesson => lesson.hint.char_count() <= 78)
}

fn expect_fair(number: Number) {
  found = level(number).puzzle
  survey = found.start.survey()
  expect found.start.ending() is none and survey.all(piece => piece.has_mouse and piece.pegs > 0)
  expect found.start.net.knots.any(knot => knot.has_dove() and knot.strength < knot.weight)
  expect puzzle.clears(found.start, found.solution) and found.par < found.start.ticks_left
}

test "a woven net starts whole, has a weak dove, and can be cleared with time to spare" {
  expect_fair(each(7..=26))
}

test "so does the last net of all" { expect_fair(Int.max_value()) }

// These are from NOTES.md, and not from `fields`.
table percent_over_par(number: Number) -> Int {
  1..=6   => 60
  7..=10  => 45
  11..=14 => 35
  15..=18 => 28
  19..=22 => 22
  else    => 16
}

fn expect_time_as_noted(number: Number) {
  found = level(number).puzzle
  var game = copy found.start
  for move in found.solution { game.play(move) }
  expect found.par == found.start.ticks_left - game.ticks_left
  expect found.start.ticks_left == (found.par * (100 + percent_over_par(number))).ceil_div(100)
}

test "par is the solution's time, and the time given is its field's share over that" {
  expect_time_as_noted(each(1..=30))
}

test "the time gets no tighter after the last field" {
  expect_time_as_noted(each(100, 1_000_000, Int.max_value()))
}

test "a number always gives the same net, and the next gives another" {
  expect level(9).puzzle.start == level(9).puzzle.start
  expect level(9).puzzle.start.net != level(10).puzzle.start.net
}
