// The player's try at one net, with all that undo can take back.
import ./game { Game, Move }
import ./scene { Scene }
import ./try_rule { is_same_try, is_step }

// What one undo takes back.
pub type Step = move(Move) | restart

// An attempt as it's put aside. It has its own start, so that its steps can be checked without the
// slow work of making its net.
pub data Try { start: Game, steps: List<Step>, steps_to_best: Size? = none }

pub type Attempt {
  pub readonly start: Game,
  pub readonly scene: Scene,
  pub readonly steps: List<Step> = [],
  // The scene as it was before each step. It can grow without limit, and the App is copied at every
  // key and beat, so the copies share these.
  pub readonly history: List<Frozen<Scene>> = [],
  // How many steps led to the latest win that set a new best, unless that has been taken back.
  pub readonly steps_to_best: Size? = none,
}
  // Every game in a try was really reached from the start, by these steps.
  claim @history.size == @steps.size and @game_after(0) == @start
  claim every at, step in @steps {
    is_step(@start, @history[at].game, step, @game_after(at + 1))
  }

pub spec fn Attempt.game_after(self, steps: Int) -> Game {
  if @history.get(steps) is some(earlier) { earlier.game } else { @scene.game }
}

pub fn Attempt.new(start: Game) -> Attempt { Attempt { start, scene: Scene.new(start) } }

// Takes these steps again. Returns none if the rules don't allow one of them.
pub fn Attempt.retrace(start: Game, steps: [Step]) -> Attempt? {
  claim if result is some(retraced) { retraced.start == start and retraced.steps == steps }

  // Any try comes back from its steps just as it stood.
  claim every played: Attempt {
    if played.start == start and played.steps == steps {
      result is some(retraced) and is_same_try(retraced, played)
    }
  }

  var attempt = Attempt.new(start)
  for at, step in steps {
    invariant attempt.start == start and attempt.steps == steps[..at]
    invariant every played: Attempt {
      if played.start == start and played.steps == steps {
        every done in 0..=at { attempt.game_after(done) == played.game_after(done) }
      }
    }

    match step {
      :move(move) => attempt.play(move) catch _ { return none }
      :restart => {
        if attempt.is_at_start() { return none }
        attempt.restart()
      }
    }
  }

  attempt.scene = attempt.scene.at_rest()
  attempt
}

pub fn Attempt.resume(start: Game, kept: Try) -> Attempt? {
  var attempt = try Attempt.retrace(start, kept.steps)
  attempt.steps_to_best = kept.steps_to_best
  attempt
}

// Returns none if there's nothing to come back to.
pub fn Attempt.put_aside(self) -> Try? {
  if not @is_unfinished() { return none }
  Try { start: @start, steps: @steps, steps_to_best: @steps_to_best }
}

fn Attempt.is_at_start(self) -> Bool { @scene.game == @start }

pub fn Attempt.is_won(self) -> Bool { @scene.game.ending() == :cleared }

pub fn Attempt.is_unfinished(self) -> Bool { not @history.is_empty() and not @is_won() }

pub fn Attempt.play(edit self, move: Move) {
  before = @scene.at_rest()
  @scene.play(move)
  @history.push(Frozen.of(before))
  @steps.push(:move(move))
}

pub fn Attempt.restart(edit self) {
  if not @is_at_start() {
    @history.push(Frozen.of(@scene.at_rest()))
    @steps.push(:restart)
  }

  @scene = Scene.new(@start)
}

pub fn Attempt.undo(edit self) {
  earlier = @history.pop() else return
  @scene = earlier.value
  if @steps_to_best == @steps.size { @steps_to_best = none }
  _ = @steps.pop()
}

pub fn Attempt.mark_new_best(edit self) { @steps_to_best = @steps.size }

pub fn Attempt.beat(edit self) { @scene.beat() }
