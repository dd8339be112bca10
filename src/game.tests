import ./sketch

fn game_of(drawing: Str, ticks: Size = 100) -> Game {
  drawn = sketch.read(drawing)
  Game.new(drawn.net, drawn.mouse, ticks)
}

fn Game.run(edit self, direction: Direction) { @play(Move { action: :run, direction }) }
fn Game.gnaw(edit self, direction: Direction) { @play(Move { action: :gnaw, direction }) }

test "the mouse runs along cords, and not across gaps" {
  var game = game_of("""
    Pm----o
          |
    d1====o
    """)
  expect game.run(:down) fails :no_cord
  expect game.run(:up) fails :no_cord
  expect game.mouse == 0
  game.run(:right)
  game.run(:down)
  game.run(:left)
  expect game.mouse == 2 and game.ticks_left == 97
}

test "a cut cord can't be walked or gnawed again, from either end" {
  var game = game_of("""
    Pm----o
    |     |
    d1----o
    """)
  game.gnaw(:right)
  expect game.mouse == 0
  expect game.run(:right) fails :no_cord
  expect game.gnaw(:right) fails :no_cord
  for direction in [Direction.down, :right, :up] { game.run(direction) }
  expect game.run(:left) fails :no_cord
}

test "thicker cords take longer" {
  (direction, ticks) = each((Direction.left, 2), (Direction.right, 4), (Direction.down, 7))
  var game = game_of("""
    d1----Pm====d1
          #
          d1
    """)
  game.gnaw(direction)
  expect game.ticks_left == 100 - ticks
}

test "a cord that there's no time for is left whole" {
  start = game_of("Pm####d1", ticks: 6)
  var game = copy start
  expect game.gnaw(:right) fails :no_time
  expect game == start
}

// Plays moves that are written as the game's keys: a and d run, and a capital gnaws.
fn ending_after(drawing: Str, keys: Str, ticks: Size) -> Ending? {
  var game = game_of(drawing, ticks)
  for key in keys.chars {
    direction = if key.lower_ascii() == 'a' { Direction.left } else { Direction.right }
    if key is 'A'..='Z' { game.gnaw(direction) } else { game.run(direction) }
  }

  game.ending()
}

test ending_after {
  "Pm----d1", "", 9            => none
  "Pm----d1", "D", 9           => :cleared
  "Pm----d1", "D", 2           => :cleared  // On the very last tick.
  "Pm----d1", "da", 2          => :caught
  "Pm----d1", "dA", 9          => :cleared  // She rides out with the last dove.
  "d1----Pm----d1", "dA", 9    => :carried_off
  "Pm----d1----w2", "D", 9     => :cut_off
  "Pm----d1w2--d3", "dD", 9    => :too_weak
  "Pm----d1w1", "dA", 9        => :marooned
  "Pm----o-----d1w1", "dA", 9  => none      // Her own weight holds it down,
  "Pm----o-----d1w1", "dAD", 9 => :cleared  // until she cuts herself off it.
}

test "nothing moves once the game is over" {
  var game = game_of("o-----Pm----d1")
  game.gnaw(:right)
  expect game.run(:left) fails :is_over
}
