// A game as it's shown, with the animations that are under way. A move takes effect at once, and
// the animations only catch up with it, so the player never waits for one.
import ./game { Game, Move }

pub const beat_time = 70ms

// A flight has left the screen after this many beats.
const flight_beats = 20

// Knots that lifted together, and the game just after they did.
pub data Flight { game: Game, is_aboard: List<Bool>, age: Size = 0 }

// It starts slowly, and gathers speed.
pub fn Flight.height(self) -> Int { @age * @age / 16 }

pub type Scene {
  pub readonly game: Game,
  pub readonly faces_left: Bool = false,
  pub readonly beats: Size = 0,
  pub readonly flights: List<Flight> = [],
  // How many ticks the fowler has still to be seen walking, at one in each beat.
  pub readonly fowler_lag: Size = 0,
  // The cord that she has just gnawed. Crumbs fly from it until the fowler has caught up.
  pub readonly gnawed: Size? = none,
}

pub fn Scene.new(take game: Game) -> Scene { Scene { game } }

pub fn Scene.play(edit self, move: Move) {
  before = @game
  @game.play(move)
  @fowler_lag += before.ticks_left - @game.ticks_left
  @gnawed = if move.action is :gnaw {
    before.net.cord_toward(before.mouse, move.direction)
  } else {
    none
  }

  if move.direction.columns != 0 { @faces_left = move.direction is :left }

  (was, now) = (before.survey(), @game.survey())
  is_aboard = List.filled_by(now.size, knot => now[knot].lifts() and not was[knot].lifts())
  if is_aboard.has(true) { @flights.push(Flight { game: @game, is_aboard }) }
}

pub fn Scene.beat(edit self) {
  @beats += 1
  if @fowler_lag > 0 { @fowler_lag -= 1 } else { @gnawed = none }
  for edit flight in @flights { flight.age += 1 }
  @flights.retain(flight => flight.age < flight_beats)
}

// The same game, with no animations.
pub fn Scene.at_rest(take self) -> Scene { Scene { game: @game, faces_left: @faces_left } }
