// What a move is, as the claims state it. Nothing here is run.
import ./game { Action, Game, Move }
import ./net { Cord }

pub spec fn ticks_for(action: Action, cord: Cord) -> Int {
  match action {
    :run => 1
    :gnaw => cord.thickness.gnaw_ticks
  }
}

// Whether the cord at this position is the one that the move asks for, and there's time for it.
pub spec fn is_allowed(game: Game, move: Move, at: Int) -> Bool {
  cord = game.net.cords.get(at) else return false
  game.net.leads(at, game.mouse, move.direction) and ticks_for(move.action, cord) <= game.ticks_left
}

// Whether running along the cord at this position, or gnawing it, turns one game into the other.
pub spec fn is_outcome(before: Game, action: Action, at: Int, after: Game) -> Bool {
  cord = before.net.cords.get(at) else return false
  if after.net.knots != before.net.knots { return false }
  if after.ticks_left != before.ticks_left - ticks_for(action, cord) { return false }
  match action {
    :run => after.net.cords == before.net.cords
      and after.mouse == if cord.from == before.mouse { cord.to } else { cord.from }
    :gnaw => after.mouse == before.mouse
      and after.net.cords == before.net.cords.with_item_at(at, Cord { ..cord, is_cut: true })
  }
}

pub spec fn is_move(before: Game, move: Move, after: Game) -> Bool {
  any at in 0..before.net.cords.size {
    is_allowed(before, move, at) and is_outcome(before, move.action, at, after)
  }
}
