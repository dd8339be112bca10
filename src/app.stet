// The state of the interface, and what the player can do to it.
import ./catalog { Level, Number }
import ./game { Move, Refusal }
import ./net { Direction }
import ./scene { Scene }

pub type App {
  pub readonly level: Level,
  pub readonly scene: Scene,
  // The scene as it was before each move.
  pub readonly history: List<Scene> = [],
  // Whether the next direction gnaws instead of running.
  pub readonly has_teeth_bared: Bool = false,
  // Why the last move wasn't made.
  pub readonly refusal: Refusal? = none,
}

pub fn App.new(number: Number) -> App { App.starting(catalog.level(number)) }

fn App.starting(take level: Level) -> App { App { scene: Scene.new(level.puzzle.start), level } }

pub fn App.restart(edit self) { self = App.starting(@level) }

// Goes forward or back by this many nets, if there's one there.
pub fn App.skip(edit self, step: Int) {
  if @level.number.checked_add(step) is some(target) and Number.of(target) is some(number) {
    self = App.new(number)
  }
}

// Goes on from a game that has ended: to the next net after a win, and to another try after a loss.
pub fn App.carry_on(edit self) {
  ending = @scene.game.ending() else return
  if ending is :cleared { @skip(1) } else { @restart() }
}

pub fn App.toggle_teeth(edit self) {
  @has_teeth_bared = not @has_teeth_bared
  @refusal = none
}

pub fn App.steer(edit self, direction: Direction, is_shifted: Bool) {
  @play(Move { action: if is_shifted or @has_teeth_bared { :gnaw } else { :run }, direction })
}

fn App.play(edit self, move: Move) {
  @has_teeth_bared = false
  @refusal = none
  before = @scene.at_rest()
  @scene.play(move) catch refusal {
    @refusal = refusal
    return
  }

  @history.push(before)
}

pub fn App.undo(edit self) {
  @has_teeth_bared = false
  @refusal = none
  if @history.pop() is some(earlier) { @scene = earlier }
}

pub fn App.beat(edit self) { @scene.beat() }
