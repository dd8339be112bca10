fn par_and_time(number: Number) -> (Int, Int) {
  found = level(number).puzzle
  (found.par, found.start.ticks_left)
}

// Each lesson is solved the way that it means to teach, by gnawing only thread.
test par_and_time {
  1 => (4, 7)    // 1 thread and 2 runs
  2 => (11, 18)  // 4 threads and 3 runs
  3 => (15, 24)  // 4 threads and 7 runs
  4 => (10, 16)  // 3 threads and 4 runs
  5 => (20, 32)  // 8 threads and 4 runs
  6 => (17, 28)  // 5 threads and 7 runs
}

test "every hint fits on the screen" {
  expect lessons.all.all(lesson => lesson.hint.char_count() <= 78)
}
