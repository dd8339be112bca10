import ./sketch

fn game_of(drawing: Str) -> Game {
  drawn = sketch.read(drawing)
  Game.new(drawn.net, drawn.mouse)
}

test "the mouse runs along cords, and not across gaps" {
  var game = game_of("""
    Pm----o
          |
    d1====o
    """)
  expect game.run(:down) fails :no_cord
  expect game.run(:up) fails :no_cord
  expect game.mouse == 0
  game.run(:right)
  game.run(:down)
  game.run(:left)
  expect game.mouse == 2
}
