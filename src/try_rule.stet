// What a try is, when it's at stake, and what a key may do to tries and bests, as the claims state
// it. Nothing here is run.
import extra/tui { Key }
import ./app { App }
import ./attempt { Attempt, Step }
import ./catalog { Number }
import ./game { Game }
import ./move_rule { is_move }

// Whether the rules let this step turn one game into the other, on a net with this start.
pub spec fn is_step(start: Game, before: Game, step: Step, after: Game) -> Bool {
  match step {
    :move(move) => not before.has_ended() and is_move(before, move, after)
    :restart => before != start and after == start
  }
}

// Whether the two stand alike, and would after any number of undos.
pub spec fn is_same_try(a: Attempt, b: Attempt) -> Bool {
  a.steps == b.steps and every at in 0..=a.steps.size { a.game_after(at) == b.game_after(at) }
}

pub spec fn has_unfinished_try(app: App) -> Bool {
  app.attempt.history.size > 0 and not app.attempt.scene.game.has_freed_every_dove()
}

// Whether the last write worked, and held this very try.
spec fn has_saved_try(app: App) -> Bool {
  kept = app.progress.tries.get(app.level.number) else return false
  not app.is_not_saving
    and kept.start == app.attempt.start
    and kept.steps == app.attempt.steps
    and kept.steps_to_best == app.attempt.steps_to_best
}

// Whether the player's own try would be lost by leaving it.
pub spec fn is_at_stake(app: App) -> Bool { has_unfinished_try(app) and not has_saved_try(app) }

pub spec fn is_waiting(app: App, net: Number) -> Bool {
  if net == app.level.number { has_unfinished_try(app) } else { app.progress.tries.has(net) }
}

// Whether the try that waits on this net is saved, and the last write worked.
spec fn has_saved_try_at(app: App, net: Number) -> Bool {
  if net == app.level.number { has_saved_try(app) } else { not app.is_not_saving }
}

// The net whose try the player gives up by this key, if any.
pub spec fn net_to_drop(app: App, pressed: Key?) -> Number? {
  if app.mode is :asking_to_drop(marked) and pressed == :char('y') { return marked }
  :choosing(marked) = app.mode else return none
  if pressed == :char('x') and is_waiting(app, marked) and has_saved_try_at(app, marked) {
    marked
  } else {
    none
  }
}

// Whether this net's try is gone, with the player's place, the bests and every other try as they
// were before.
pub spec fn has_dropped_only(before: App, net: Number, after: App) -> Bool {
  is_whole =
    after.attempt.scene.game == after.level.puzzle.start and after.attempt.history.is_empty()
  after.progress.try_at(net) is none
    and identical(after.level, before.level)
    and after.has_quit == before.has_quit
    and identical(after.progress.bests, before.progress.bests)
    and (if net == after.level.number {
      is_whole
    } else {
      identical(after.attempt, before.attempt)
    })
    and every other: Number {
      other == net or after.progress.try_at(other) == before.progress.try_at(other)
    }
}

// Whether each best is as it was before, or is the quicker time in which this net now stands won.
pub spec fn keeps_bests(before: App, after: App) -> Bool {
  every net: Number {
    (now, was) = (after.progress.bests.get(net), before.progress.bests.get(net))
    now == was
      or (net == after.level.number
        and after.attempt.scene.game.has_freed_every_dove()
        and now is some(best)
        and best.taken == after.attempt.start.ticks_left - after.attempt.scene.game.ticks_left
        and if was is some(beaten) { best.taken < beaten.taken } else { true })
  }
}

// Whether the earlier try is still being played, or is what the next undo brings back. Either way,
// all that could be taken back from it still can.
pub spec fn keeps_try(before: App, after: App) -> Bool {
  (now, was) = (after.attempt, before.attempt)
  steps = was.history.size
  is_untouched = now.scene.game == was.scene.game and identical(now.history, was.history)
  is_one_undo_away = now.history.size == steps + 1
    and identical(now.history[..steps], was.history[..])
    and identical(now.history[steps].game, was.scene.game)
  identical(after.level, before.level) and (is_untouched or is_one_undo_away)
}
