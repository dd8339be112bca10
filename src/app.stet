// The state of the interface, and what the player can do to it.
import ./game { Game, Move, Refusal }
import ./net { Direction }
import ./sketch

const first_net = """
  Pm----o=====o-----P
  |     H     |     |
  o-----d2####w1----o
  """

pub type App {
  pub readonly start: Game,
  pub readonly game: Game,
  pub readonly faces_left: Bool = false,
  // Whether the next direction gnaws instead of running.
  pub readonly has_teeth_bared: Bool = false,
  // Why the last move wasn't made.
  pub readonly refusal: Refusal? = none,
}

pub fn App.new() -> App {
  drawn = sketch.read(first_net)
  start = Game.new(drawn.net, drawn.mouse, 40)
  App { start, game: start }
}

pub fn App.toggle_teeth(edit self) {
  @has_teeth_bared = not @has_teeth_bared
  @refusal = none
}

pub fn App.steer(edit self, direction: Direction, is_shifted: Bool) {
  @play(Move { action: if is_shifted or @has_teeth_bared { :gnaw } else { :run }, direction })
}

fn App.play(edit self, move: Move) {
  @has_teeth_bared = false
  @refusal = none
  if move.direction.columns != 0 { @faces_left = move.direction is :left }
  @game.play(move) catch refusal { @refusal = refusal }
}
