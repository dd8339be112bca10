// The rules of one attempt at one net. This module knows nothing about the screen.
import ./net { Direction, Net }
import ./pieces { Piece }

// Time is counted in ticks, which pass only when the mouse moves.
pub const run_ticks = 1

pub data Move { action: Action, direction: Direction }
pub type Action = run | gnaw

pub type Refusal = no_cord | no_time | is_over

pub type Ending =
  | cleared      // Every dove has flown.
  | carried_off  // The mouse's piece lifted, and left doves behind.
  | cut_off      // A dove is stuck on a piece that she can't reach.
  | too_weak     // The doves that are left can't carry the weights that they're tangled in.
  | marooned     // She has cut every cord around her.
  | caught       // The fowler is back.

pub type Game { pub readonly net: Net, pub readonly mouse: Size, pub readonly ticks_left: Size }
  claim @mouse < @net.knots.size

pub fn Game.new(take net: Net, mouse: Size, ticks: Size) -> Game {
  require mouse < net.knots.size

  Game { net, mouse, ticks_left: ticks }
}

// Returns the piece that each knot is in.
pub fn Game.survey(self) -> List<Piece> { pieces.survey(@net, @mouse) }

// Returns the positions of the knots whose doves haven't flown.
pub fn Game.trapped_doves(self, survey: [Piece]) -> List<Size> {
  var trapped = List<Size>()
  for at, knot in @net.knots {
    if knot.has_dove() and not survey[at].lifts() { trapped.push(at) }
  }

  trapped
}

// Returns none while the game goes on. It ends early where it's plain that no time would be enough.
pub fn Game.ending(self) -> Ending? {
  survey = @survey()
  trapped = @trapped_doves(survey)
  if trapped.is_empty() { return :cleared }
  if survey[@mouse].lifts() { return :carried_off }
  if trapped.any(at => not survey[at].has_mouse) { return :cut_off }
  if trapped.sum(at => @net.knots[at].strength - @net.knots[at].weight) < 0 { return :too_weak }
  if not @net.cords.any(cord => not cord.is_cut and cord.touches(@mouse)) { return :marooned }
  if @ticks_left == 0 { :caught } else { none }
}

// She stays on her own knot while she gnaws.
pub fn Game.play(edit self, move: Move) {
  if @ending() is not none { fail Refusal.is_over }
  at = @net.cord_toward(@mouse, move.direction) else fail Refusal.no_cord
  cord = @net.cords[at]
  ticks = match move.action {
    :run => run_ticks
    :gnaw => cord.thickness.gnaw_ticks
  }

  if ticks > @ticks_left { fail Refusal.no_time }
  @ticks_left -= ticks
  match move.action {
    :run => @mouse = cord.far_end(@mouse)
    :gnaw => @net.cut(at)
  }
}
