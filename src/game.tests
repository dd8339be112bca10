import ./sketch

fn game_of(drawing: Str, ticks: Size = 100) -> Game {
  drawn = sketch.read(drawing)
  Game.new(drawn.net, drawn.mouse, ticks)
}

fn Game.run(edit self, direction: Direction) { @play(Move { action: :run, direction }) }
fn Game.gnaw(edit self, direction: Direction) { @play(Move { action: :gnaw, direction }) }

test "the mouse runs along cords, and not across gaps" {
  var game = game_of("""
    Pm----o
          |
    d1====o
    """)
  expect game.run(:down) fails :no_cord
  expect game.run(:up) fails :no_cord
  expect game.mouse == 0
  game.run(:right)
  game.run(:down)
  game.run(:left)
  expect game.mouse == 2 and game.ticks_left == 97
}

test "a cut cord can't be walked or gnawed again, from either end" {
  var game = game_of("""
    Pm----o
    |     |
    d1----o
    """)
  game.gnaw(:right)
  expect game.mouse == 0
  expect game.run(:right) fails :no_cord
  expect game.gnaw(:right) fails :no_cord
  for direction in [Direction.down, :right, :up] { game.run(direction) }
  expect game.run(:left) fails :no_cord
}

test "thicker cords take longer" {
  (direction, ticks) = each((Direction.left, 2), (Direction.right, 4), (Direction.down, 7))
  var game = game_of("""
    d1----Pm====d1
          #
          d1
    """)
  game.gnaw(direction)
  expect game.ticks_left == 100 - ticks
}

test "a cord that there's no time for is left whole" {
  start = game_of("Pm####d1", ticks: 6)
  var game = copy start
  expect game.gnaw(:right) fails :no_time
  expect game == start
}
