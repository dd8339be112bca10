// What a try is, as the claims state it. Nothing here is run.
import ./attempt { Attempt, Step }
import ./game { Game }
import ./move_rule { is_move }

// Whether the rules let this step turn one game into the other, on a net with this start.
pub spec fn is_step(start: Game, before: Game, step: Step, after: Game) -> Bool {
  match step {
    :move(move) => not before.has_ended() and is_move(before, move, after)
    :restart => before != start and after == start
  }
}

// Whether the two stand alike, and would after any number of undos.
pub spec fn is_same_try(a: Attempt, b: Attempt) -> Bool {
  a.steps == b.steps and every at in 0..=a.steps.size { a.game_after(at) == b.game_after(at) }
}
