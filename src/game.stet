// The rules of one attempt at one net. This module knows nothing about the screen.
import ./net { Direction, Net }

pub type Refusal = no_cord

pub type Game { pub readonly net: Net, pub readonly mouse: Size }
  claim @mouse < @net.knots.size

pub fn Game.new(take net: Net, mouse: Size) -> Game {
  require mouse < net.knots.size

  Game { net, mouse }
}

pub fn Game.run(edit self, direction: Direction) {
  at = @net.cord_toward(@mouse, direction) else fail Refusal.no_cord
  @mouse = @net.cords[at].far_end(@mouse)
}
