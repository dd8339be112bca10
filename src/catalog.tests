import codec
import sha256

fn par_and_time(number: Number) -> (Int, Int) {
  found = level(number).puzzle
  (found.par, found.start.ticks_left)
}

// Each lesson is solved the way that it means to teach, by gnawing only thread.
test par_and_time {
  1 => (4, 7)    // 1 thread and 2 runs
  2 => (11, 18)  // 4 threads and 3 runs
  3 => (15, 24)  // 4 threads and 7 runs
  4 => (10, 16)  // 3 threads and 4 runs
  5 => (20, 32)  // 8 threads and 4 runs
  6 => (17, 28)  // 5 threads and 7 runs
}

test "every hint fits on the screen" {
  expect lessons.all.all(lesson => lesson.hint.char_count() <= 78)
}

fn expect_fair(number: Number) {
  found = level(number).puzzle
  survey = found.start.survey()
  expect found.start.ending() is none and survey.all(piece => piece.has_mouse and piece.pegs > 0)
  expect found.start.net.knots.any(knot => knot.has_dove() and knot.strength < knot.weight)
  expect puzzle.clears(found.start, found.solution) and found.par < found.start.ticks_left
}

test "a woven net starts whole, has a weak dove, and can be cleared with time to spare" {
  expect_fair(each(7..=26))
}

test "the last net of all starts whole, has a weak dove, and can be cleared with time to spare" {
  expect_fair(Int.max_value())
}

// These are from NOTES.md, and not from `fields`.
table percent_over_par(number: Number) -> Int {
  1..=6   => 60
  7..=10  => 45
  11..=14 => 35
  15..=18 => 28
  19..=22 => 22
  else    => 16
}

fn expect_time_as_noted(number: Number) {
  found = level(number).puzzle
  var game = copy found.start
  for move in found.solution { game.play(move) }
  expect found.par == found.start.ticks_left - game.ticks_left
  expect found.start.ticks_left == (found.par * (100 + percent_over_par(number))).ceil_div(100)
}

test "par is the solution's time, and the time given is its field's share over that" {
  expect_time_as_noted(each(1..=30))
}

test "the time gets no tighter after the last field" {
  expect_time_as_noted(each(100, 1_000_000, Int.max_value()))
}

test "a number always gives the same net, and the next gives another" {
  expect level(9).puzzle.start == level(9).puzzle.start
  expect level(9).puzzle.start.net != level(10).puzzle.start.net
}

// All that a player is given with this number, written so that the order of the knots and cords in
// their lists makes no difference.
fn describe(number: Number) -> Text {
  found = level(number)
  start = found.puzzle.start
  places = start.net.knots.map(knot => (knot.column, knot.row))
  knots = start.net.knots.map(knot => {
    "{knot.column},{knot.row} {knot.is_pegged} {knot.strength} {knot.weight}"
  })

  cords = start.net.cords.map(cord => {
    (from, to) = (places[cord.from], places[cord.to])
    "{min(from, to)} {max(from, to)} {cord.thickness.name} {cord.is_cut}"
  })

  heading = "{found.title} {places[start.mouse]} {found.puzzle.par} {start.ticks_left}"
  "{heading}\n{knots.sorted().join("\n")}\n{cords.sorted().join("\n")}\n"
}

fn fingerprint(first: Number, last: Number) -> Text {
  var nets = ""
  for number in first..=last { nets.add(describe(number)) }
  codec.hex(sha256.sha256(nets)[..6])
}

// A player's place, bests and tries are all saved by number, and these are the nets that players
// have had. If one fails, a change to the weaver, the solver or a lesson has spoiled what they
// saved.
test fingerprint {
  1, 6                             => "f5f88f54d747"
  7, 10                            => "8af8bb74b235"
  11, 14                           => "6bf1195ad7f9"
  15, 18                           => "6a2dc3ce2f56"
  19, 22                           => "abd6234de2f4"
  23, 26                           => "80e2a6cfb72e"
  27, 60                           => "202a2db5377a"
  1000, 1000                       => "ccbb097a30a8"
  4_294_967_303, 4_294_967_303     => "ca188b06ddd4"  // Net 7, if its number were cut to 32 bits.
  Int.max_value(), Int.max_value() => "991c0ea78184"
}
