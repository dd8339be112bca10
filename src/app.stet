// The state of the interface, and what the player can do to it.
import ./game { Game }
import ./net { Direction }
import ./sketch

const first_net = """
  Pm----o=====o-----P
  |     H     |     |
  o-----d2####w1----o
  """

pub type App { pub readonly game: Game, pub readonly faces_left: Bool = false }

pub fn App.new() -> App {
  drawn = sketch.read(first_net)
  App { game: Game.new(drawn.net, drawn.mouse) }
}

pub fn App.run(edit self, direction: Direction) {
  if direction.columns != 0 { @faces_left = direction is :left }
  @game.run(direction) catch :no_cord {}
}
