// The rules of one attempt at one net. This module knows nothing about the screen.
import bytes { Bytes }
import ./lift_rule { is_joined, should_lift }
import ./loss_rule {
  can_be_cleared, has_cord_at_mouse, is_aloft, is_trapped, reaches_every_trapped_dove,
  trapped_surplus,
}
import ./move_rule { is_allowed, is_move }
import ./net { Direction, Net }
import ./pieces { Piece }

// Time is counted in ticks, which pass only when the mouse moves.
pub const run_ticks = 1

pub data Move { action: Action, direction: Direction }
pub type Action = run | gnaw

pub type Refusal = no_cord | no_time | is_over

pub type Ending =
  | cleared      // Every dove has flown.
  | carried_off  // The mouse's piece lifted, and left doves behind.
  | cut_off      // A dove is stuck on a piece that she can't reach.
  | too_weak     // The doves that are left can't carry the weights that they're tangled in.
  | marooned     // She has cut every cord around her.
  | caught       // The fowler is back.

pub type Game { pub readonly net: Net, pub readonly mouse: Size, pub readonly ticks_left: Size }
  claim @mouse < @net.knots.size

pub Game is Bytes

pub fn Game.new(take net: Net, mouse: Size, ticks: Size) -> Game {
  require mouse < net.knots.size

  Game { net, mouse, ticks_left: ticks }
}

// Returns the piece that each knot is in.
pub fn Game.survey(self) -> List<Piece> {
  claim result.size == @net.knots.size
  claim every knot, piece in result { piece.lifts() == should_lift(@net, @mouse, knot) }
  claim every knot, piece in result { piece.describes(@net, @mouse, knot) }

  pieces.survey(@net, @mouse)
}

pub spec fn Game.has_freed_every_dove(self) -> Bool {
  every at, knot in @net.knots { knot.strength == 0 or should_lift(@net, @mouse, at) }
}

// Returns the positions of the knots whose doves haven't flown.
pub fn Game.trapped_doves(self, survey: [Piece]) -> List<Size> {
  require survey.size == @net.knots.size
  claim result == range_list(0, survey.size)
    .filter(at => @net.knots[at].strength > 0 and not survey[at].lifts())

  var trapped = List<Size>()
  for at, knot in @net.knots {
    if knot.has_dove() and not survey[at].lifts() { trapped.push(at) }
  }

  trapped
}

// The endings as NOTES.md gives them. Where several apply, the player is told the first.
spec fn Game.due_ending(self) -> Ending? {
  if @has_freed_every_dove() { return :cleared }
  if is_aloft(self) { return :carried_off }
  if not reaches_every_trapped_dove(self) { return :cut_off }
  if trapped_surplus(self) < 0 { return :too_weak }
  if not has_cord_at_mouse(self) { return :marooned }
  if @ticks_left == 0 { :caught } else { none }
}

pub spec fn Game.has_ended(self) -> Bool { @due_ending() is not none }

// Returns none while the game goes on. It ends early where it's plain that no time would be enough.
pub fn Game.ending(self) -> Ending? {
  claim result == @due_ending()

  // I'm never told that I've lost while the net could still be cleared.
  claim if can_be_cleared(self) { result is none or result == :cleared }

  proof loss_rule.what_clearing_takes(self)
  survey = @survey()
  trapped = @trapped_doves(survey)
  prove trapped.any(at => not survey[at].has_mouse) == not reaches_every_trapped_dove(self)
  prove trapped.sum(at => @net.knots[at].strength - @net.knots[at].weight) == trapped_surplus(self)
  if trapped.is_empty() { return :cleared }
  if survey[@mouse].lifts() { return :carried_off }
  if trapped.any(at => not survey[at].has_mouse) { return :cut_off }
  if trapped.sum(at => @net.knots[at].strength - @net.knots[at].weight) < 0 { return :too_weak }
  if not @net.cords.any(cord => not cord.is_cut and cord.touches(@mouse)) { return :marooned }
  if @ticks_left == 0 { :caught } else { none }
}

// She stays on her own knot while she gnaws.
pub fn Game.play(edit self, move: Move) {
  claim if fails { identical(self, old self) }
  claim @net.knots == old @net.knots

  // While the game goes on, every move that the rules allow is made, just as it was asked for.
  spec was_over = (old self).ending() is not none
  claim succeeds
    == (not was_over and any at in 0..@net.cords.size { is_allowed(old self, move, at) })
  claim if succeeds { is_move(old self, move, self) }

  // A refusal gives the true reason.
  claim (fails :is_over) == was_over
  claim (fails :no_cord)
    == (not was_over
      and every at in 0..@net.cords.size { not (old @net).leads(at, old @mouse, move.direction) })

  // What has flown never comes back down.
  claim every knot in 0..@net.knots.size {
    if should_lift(old @net, old @mouse, knot) { should_lift(@net, @mouse, knot) }
  }

  if @ending() is not none { fail Refusal.is_over }
  at = @net.cord_toward(@mouse, move.direction) else fail Refusal.no_cord
  cord = @net.cords[at]
  ticks = match move.action {
    :run => run_ticks
    :gnaw => cord.thickness.gnaw_ticks
  }

  if ticks > @ticks_left { fail Refusal.no_time }
  @ticks_left -= ticks
  match move.action {
    :run => {
      prove every knot in 0..@net.knots.size {
        is_joined(@net.cords, knot, cord.from) == is_joined(@net.cords, knot, cord.to)
      } by {
        lift_rule.whole_cords_join(@net.cords, knot)
      }

      @mouse = cord.far_end(@mouse)
    }
    :gnaw => {
      @net.cut(at)
      prove every knot in 0..@net.knots.size {
        if should_lift(old @net, @mouse, knot) { should_lift(@net, @mouse, knot) }
      } by {
        lift_rule.flown_piece_survives_cut(old @net, @net, @mouse, knot)
      }
    }
  }
}
