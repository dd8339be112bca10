// The state of the interface, and what the player can do to it.
import ./attempt { Attempt }
import ./catalog { Level, Number }
import ./game { Move, Refusal }
import ./net { Direction }
import ./progress { Progress, Score }
import ./saver { Report }
import ./scene { Scene }
import ./try_rule { has_dropped_only, has_unfinished_try, is_at_stake, is_same_try, keeps_bests }

// The net's solution being played out, with this many of its moves made so far.
pub data Replay { scene: Scene, moves_made: Size = 0 }

const beats_per_replayed_move = 6

// Where the player goes on leaving a try.
pub type Exit = quit | to_net(Number)

// The player's own attempt waits, unchanged, while anything else is shown.
pub type Mode =
  | playing
  | reading_help
  | choosing(marked: Number)
  | watching(Replay)
  | asking(Exit)
  | asking_to_drop(marked: Number)

pub type App {
  pub readonly level: Level,
  pub readonly mode: Mode = :playing,
  pub readonly attempt: Attempt,
  // Its try for this net is the one that was last saved, which `attempt` may have gone on from.
  pub readonly progress: Progress,
  // Whether the last write failed.
  pub readonly is_not_saving: Bool = false,
  // Whether the next direction gnaws instead of running.
  pub readonly has_teeth_bared: Bool = false,
  // Why the last move wasn't made.
  pub readonly refusal: Refusal? = none,
  pub readonly has_quit: Bool = false,
}
  claim @attempt.start == @level.puzzle.start and @progress.net == @level.number

// Opens the net that the player is on, with its try.
pub fn App.new(take progress: Progress) -> App {
  claim identical(result.progress, progress)

  // A try that was played on this net and put aside comes back just as it stood.
  claim every played: Attempt {
    if played.start == result.attempt.start
        and progress.try_at(progress.net)?.steps == played.steps {
      is_same_try(result.attempt, played)
    }
  }

  level = catalog.level(progress.net)
  start = level.puzzle.start
  resumed = if progress.try_at(progress.net) is some(kept) {
    Attempt.resume(start, kept)
  } else {
    none
  }

  // A saved try was checked against the net saved with it, which only forgery could make another.
  App { attempt: resumed else Attempt.new(start), level, progress }
}

// All that should be saved now.
pub fn App.snapshot(self) -> Progress {
  claim result.net == @level.number and identical(result.bests, @progress.bests)
  claim result.try_at(@level.number)?.steps
    == if has_unfinished_try(self) { @attempt.steps } else { none }
  claim every net: Number {
    net == @level.number or result.try_at(net) == @progress.try_at(net)
  }

  var progress = copy @progress
  progress.set_try(@level.number, @attempt.put_aside())
  progress
}

pub fn App.note_write(edit self, report: Report) {
  claim identical(@attempt, old @attempt) and identical(@progress.bests, old @progress.bests)
  claim every net: Number {
    net == @level.number or @progress.try_at(net) == (old @progress).try_at(net)
  }

  @is_not_saving = report is :failed
  if report is :written(saved) {
    @progress.set_try(@level.number, saved.try_at(@level.number))
  }
}

pub fn App.restart(edit self) {
  @has_teeth_bared = false
  @refusal = none
  @attempt.restart()
}

// Goes forward or back by this many nets, if there's one there.
pub fn App.skip(edit self, step: Int) {
  if @level.number.checked_add(step) is some(target) and Number.of(target) is some(number) {
    @leave(:to_net(number))
  }
}

pub fn App.has_try_at_stake(self) -> Bool {
  claim result == is_at_stake(self)

  unfinished = @attempt.put_aside() else return false
  @is_not_saving or @progress.try_at(@level.number) != unfinished
}

// Asks first if a try is at stake.
pub fn App.leave(edit self, exit: Exit) {
  if @has_try_at_stake() {
    @mode = :asking(exit)
    @has_teeth_bared = false
  } else {
    @go(exit)
  }
}

pub fn App.answer(edit self, is_yes: Bool) {
  match @mode {
    :asking(exit) => if is_yes { @go(exit) } else { @resume() }
    :asking_to_drop(marked) => {
      if is_yes { @drop_try(marked) }
      @mode = :choosing(marked)
    }
    else => {}
  }
}

fn App.go(edit self, exit: Exit) {
  claim identical(@progress.bests, old @progress.bests)

  match exit {
    :quit => @has_quit = true
    :to_net(number) => {
      // An unfinished try is left as it was last saved.
      if not @attempt.is_unfinished() { @progress.set_try(@level.number, none) }
      @progress.move_to(number)
      self = App { ..App.new(@progress), is_not_saving: @is_not_saving }
    }
  }
}

// Goes on from a game that has ended: to the next net after a win, and to another try after a loss.
pub fn App.carry_on(edit self) {
  ending = @attempt.scene.game.ending() else return
  if ending is :cleared { @skip(1) } else { @restart() }
}

pub fn App.toggle_teeth(edit self) {
  @has_teeth_bared = not @has_teeth_bared
  @refusal = none
}

pub fn App.steer(edit self, direction: Direction, is_shifted: Bool) {
  @play(Move { action: if is_shifted or @has_teeth_bared { :gnaw } else { :run }, direction })
}

fn App.play(edit self, move: Move) {
  claim keeps_bests(old self, self)

  // A win counts from the moment that it's made.
  claim if @attempt.steps != old @attempt.steps and @attempt.scene.game.has_freed_every_dove() {
    @best() is some(best)
      and best.taken <= @attempt.start.ticks_left - @attempt.scene.game.ticks_left
  }

  @has_teeth_bared = false
  @refusal = none
  @attempt.play(move) catch refusal {
    @refusal = refusal
    return
  }

  if @attempt.is_won() and @progress.add_win(@level.number, @score()) { @attempt.mark_new_best() }
}

// The time that has been taken since the net stood at its start.
pub fn App.score(self) -> Score {
  given = @level.puzzle.start.ticks_left
  Score { taken: given - @attempt.scene.game.ticks_left, par: @level.puzzle.par, given }
}

pub fn App.best(self) -> Score? { @progress.bests.get(@level.number) }

// Whether the net stands at the very win that set its best.
pub fn App.is_at_new_best(self) -> Bool {
  @attempt.steps_to_best == @attempt.steps.size and @best() == @score()
}

pub fn App.undo(edit self) {
  claim identical(@level, old @level)
  claim if (old @attempt.history).last() is some(earlier) {
    identical(@attempt.scene, earlier.value)
      and identical(@attempt.history[..], (old @attempt.history)[..old @attempt.history.size - 1])
  } else {
    identical(@attempt.scene, old @attempt.scene) and @attempt.history.is_empty()
  }

  @has_teeth_bared = false
  @refusal = none
  @attempt.undo()
}

pub fn App.watch_solution(edit self) {
  @mode = :watching(Replay { scene: Scene.new(@level.puzzle.start) })
}

pub fn App.open_help(edit self) { @mode = :reading_help }

pub fn App.open_list(edit self) {
  @mode = :choosing(@level.number)
  @has_teeth_bared = false
}

pub fn App.move_mark(edit self, direction: Direction) {
  :choosing(marked) = @mode else return
  @mode = :choosing(max(marked.saturating_add(direction.rows + 10 * direction.columns), 1))
}

pub fn App.open_marked(edit self) {
  :choosing(marked) = @mode else return
  if marked == @level.number { @resume() } else { @leave(:to_net(marked)) }
}

// Asks first if that try is at stake, as they all are while the game isn't saving.
pub fn App.drop_marked(edit self) {
  claim if is_at_stake(old self) {
    identical(@attempt, old @attempt) and identical(@level, old @level)
  }

  :choosing(marked) = @mode else return
  is_own = marked == @level.number
  is_waiting = if is_own { @attempt.is_unfinished() } else { @progress.tries.has(marked) }
  if not is_waiting { return }

  must_ask = if is_own { @has_try_at_stake() } else { @is_not_saving }
  if must_ask { @mode = :asking_to_drop(marked) } else { @drop_try(marked) }
}

fn App.drop_try(edit self, net: Number) {
  claim has_dropped_only(old self, net, self)

  @progress.set_try(net, none)
  if net == @level.number {
    @attempt = Attempt.new(@level.puzzle.start)
    @refusal = none
  }
}

pub fn App.resume(edit self) { @mode = :playing }

pub fn App.shown_scene(self) -> read Scene {
  if @mode is :watching(replay) { replay.scene } else { @attempt.scene }
}

pub fn App.beat(edit self) {
  @attempt.beat()
  if edit @mode is :watching(replay) { replay.beat(@level.puzzle.solution) }
}

fn Replay.beat(edit self, solution: [Move]) {
  @scene.beat()
  if @scene.beats % beats_per_replayed_move == 0 and solution.get(@moves_made) is some(move) {
    @scene.play(move) catch _ { panic("a puzzle's solution can be played") }
    @moves_made += 1
  }
}
