// The rules of one attempt at one net. This module knows nothing about the screen.
import ./net { Direction, Net }

// Time is counted in ticks, which pass only when the mouse moves.
pub const run_ticks = 1

pub data Move { action: Action, direction: Direction }
pub type Action = run | gnaw

pub type Refusal = no_cord | no_time

pub type Game { pub readonly net: Net, pub readonly mouse: Size, pub readonly ticks_left: Size }
  claim @mouse < @net.knots.size

pub fn Game.new(take net: Net, mouse: Size, ticks: Size) -> Game {
  require mouse < net.knots.size

  Game { net, mouse, ticks_left: ticks }
}

// She stays on her own knot while she gnaws.
pub fn Game.play(edit self, move: Move) {
  at = @net.cord_toward(@mouse, move.direction) else fail Refusal.no_cord
  cord = @net.cords[at]
  ticks = match move.action {
    :run => run_ticks
    :gnaw => cord.thickness.gnaw_ticks
  }

  if ticks > @ticks_left { fail Refusal.no_time }
  @ticks_left -= ticks
  match move.action {
    :run => @mouse = cord.far_end(@mouse)
    :gnaw => @net.cut(at)
  }
}
