import ./sketch

fn puzzle_of(drawing: Str, spare_percent: u8) -> Puzzle? {
  drawn = sketch.read(drawing)
  var rng = random.new(1)
  Puzzle.of(drawn.net, drawn.mouse, spare_percent, edit rng)
}

test "the time given is the solution's, and a share more" {
  puzzle = puzzle_of("Pm####o=====d1", 50) else panic("it can be solved")
  expect puzzle.solution
    == [Move { action: :run, direction: :right }, Move { action: :gnaw, direction: :right }]
  expect puzzle.par == 5 and puzzle.start.ticks_left == 8
}

test "a net that can't be cleared isn't a puzzle" {
  expect puzzle_of(each("Pm----d1w2", "Pm    P-----d1", "m-----Pd1"), 50) is none
}

test "the check refuses moves that are too slow, not allowed or not enough" {
  drawn = sketch.read("Pm====d1")
  gnaw = Move { action: :gnaw, direction: :right }
  expect clears(Game.new(drawn.net, 0, 4), [gnaw])
  expect not clears(Game.new(drawn.net, 0, 3), [gnaw])
  expect not clears(Game.new(drawn.net, 0, 9), [Move { action: :run, direction: :up }, gnaw])
  expect not clears(Game.new(drawn.net, 0, 9), [Move { action: :run, direction: :right }])
  expect not clears(Game.new(drawn.net, 0, 9), [])
}
