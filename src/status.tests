// Whole games are typed in, and all of the screen is compared with the model after each key.
import random { Rng }
import ./board
import ./catalog { Number }
import ./game { Move }
import ./layout { line_at, message }
import ./model { Model }
import ./net { Direction }
import ./player { Player, keys_for, moves_for }
import ./reader

// A player's try at one net, beside the model as it was after each move or restart that hasn't been
// taken back.
type Playthrough { player: Player, corner: (Int, Int), history: List<Model> }

fn Playthrough.new(number: Number) -> Playthrough {
  var player = Player.new(number)
  whole = Model.of(player.app.level.puzzle.start)
  Playthrough {
    corner: reader.find_corner(player.press(""), whole.mouse),
    player,
    history: [whole],
  }
}

fn Playthrough.now(self) -> read Model { @history[@history.size - 1] }

fn Playthrough.play(edit self, move: Move, keys: Str) {
  var next = copy @now()
  has_cord = next.cords.has((next.mouse, model.step(next.mouse, move.direction)))
  is_made = next.ending() is none and next.play(move)
  if is_made { @history.push(next) }
  advice = if is_made {
    @player.app.level.hint[..]
  } else if has_cord {
    "There isn't time left to gnaw through that."
  } else {
    "There's no cord that way."
  }

  @expect_screen(keys, copy advice)
}

fn Playthrough.restart(edit self, keys: Str) {
  if @now() != @history[0] { @history.push(@history[0]) }
  @expect_screen(keys, copy @player.app.level.hint)
}

fn Playthrough.undo(edit self, keys: Str) {
  if @history.size > 1 { _ = @history.pop() }
  @expect_screen(keys, copy @player.app.level.hint)
}

fn Playthrough.expect_screen(edit self, keys: Str, advice: Str) {
  // The numbers are right at once, and don't wait for the animations.
  @expect_status(@player.press(keys), advice)
  screen = @player.settle()
  @expect_status(screen, advice)
  board.expect_board(screen, @corner, @history[0], @now())

  // The fowler has 60 columns to walk, and only arrives when the time is up.
  ahead = (60 * @now().ticks).ceil_div(@history[0].ticks)
  expect line_at(screen, :fowler).trim() == "FOWLER►{"·".repeat(ahead)} time {@now().ticks}"
}

fn Playthrough.expect_status(self, screen: Str, advice: Str) {
  (whole, now) = (@history[0], @now())
  trapped = now.spots.count((_, load) => load.strength > 0)
  freed = whole.spots.count((_, load) => load.strength > 0) - trapped
  expect line_at(screen, :title).ends_with("freed {" v".repeat(freed)}{" ·".repeat(trapped)}")
  expect line_at(screen, :fowler).ends_with(" time {now.ticks}")

  ending = now.ending() else {
    expect line_at(screen, :sums).trim() == sums(now) and message(screen) == advice
    return
  }

  expect line_at(screen, :sums).trim() == match ending {
    :cleared => verdict(whole.ticks - now.ticks, @player.app.level.puzzle.par, whole.ticks)
    :carried_off => "Up you go! But there are doves still under the net."
    :cut_off => "You've cut your last way to a dove that can't lift its piece."
    :too_weak => "The doves that are left are too weak without their friends."
    :marooned => "You've cut every cord around you, and your dove can't lift off."
    :caught => "The fowler is back."
  }

  expect message(screen).contains("next net") == (ending is :cleared)
}

fn sums(now: Model) -> Text {
  loads = now.piece(now.mouse).map(place => now.spots[place])
  pegs = match loads.count(load => load.is_pegged) {
    0 => "no peg"
    1 => "1 peg"
    count => "{count} pegs"
  }

  (strength, weight) = (loads.sum(load => load.strength), loads.sum(load => load.weight))
  "Your piece: {pegs} · strength {strength} · weight {weight} + 1 for you"
}

fn verdict(taken: Int, par: Int, given: Int) -> Text {
  over = taken - par
  earned = if over <= 0 { "★★★" } else if over <= (given - par) / 2 { "★★☆" } else { "★☆☆" }
  "Every dove is free! {earned} You took {taken}, and par is {par}."
}

// Picks one of the ways to type this move that README.md gives.
fn any_keys_for(move: Move, edit rng: Rng) -> Text {
  (arrow, letters) = match move.direction {
    :up => ("A", "wk")
    :down => ("B", "sj")
    :left => ("D", "ah")
    :right => ("C", "dl")
  }

  letter = letters[rng.below(2)]
  plain = if rng.chance(0.3) { "\x1b[{arrow}" } else { "{Char(letter)}" }
  if move.action is :run { return plain }
  [" {plain}", "\x1b[1;2{arrow}", "{Char(letter)}".upper_ascii()][rng.below(3)]
}

// Follows the solution for a while, then wanders, gnaws, restarts and takes things back, and last
// takes back all that's left.
fn expect_true_screens(number: Number, seed: u64) {
  var playthrough = Playthrough.new(number), rng = random.new(seed)
  solution = copy playthrough.player.app.level.puzzle.solution
  for move in solution[..rng.between(0, solution.size)] {
    playthrough.play(move, any_keys_for(move, edit rng))
  }

  for _ in 0..40 {
    ending = playthrough.now().ending()
    if rng.chance(0.05) {
      playthrough.restart("r")
    } else if ending is some(loss) and loss is not :cleared and rng.chance(0.1) {
      playthrough.restart("\r")
    } else if rng.chance(if ending is none { 0.1 } else { 0.7 }) {
      playthrough.undo(["u", "\x7f"][rng.below(2)])
    } else {
      action = if rng.chance(0.4) { game.Action.gnaw } else { :run }
      move = Move { action, direction: Direction.all[rng.below(4)] }
      playthrough.play(move, any_keys_for(move, edit rng))
    }
  }

  for _ in 0..playthrough.history.size { playthrough.undo("u") }
}

test "the screen tells the truth after any keys" (number: u8, seed: u64) {
  expect_true_screens(number % 26 + 1, seed)
}

// Returns how these keys end the game, once each screen on the way has been checked.
fn checked_ending(number: Number, keys: Str) -> Ending? {
  var playthrough = Playthrough.new(number)
  for move in moves_for(keys) { playthrough.play(move, keys_for([move])) }
  playthrough.now().ending()
}

// Keys at random seldom reach some of these.
test checked_ending {
  1, "ddD"             => :cleared
  1, "adaddD"          => :cleared  // Two ticks of the three over par.
  4, "ddddDaaAdA"      => :cleared  // Exactly half of the time over par.
  2, "sDwS"            => none      // A bare scrap blows away.
  5, "sdWSAdSdWSDawAD" => none      // Her piece has no peg, but it's too heavy.
  1, "dadadad"         => :caught
  4, "dD"              => :cut_off
  5, "dddsWADS"        => :carried_off
  5, "dddsWASdA"       => :too_weak
  4, "ddddDaaDA"       => :marooned
}
