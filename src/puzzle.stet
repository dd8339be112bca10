// A net with a time limit, and the moves that clear it in that time.
import random { Rng }
import ./game { Game, Move }
import ./loss_rule { can_be_cleared }
import ./net { Net }
import ./route
import ./seams

// How many times each net is searched for a set of cuts.
const seam_searches = 10

// A solution is timed by playing it with this much time, which is more than any net needs.
const ample_ticks = 1_000_000

// The player only ever gets a net as a Puzzle. `par` is the time that the solution takes.
pub type Puzzle {
  pub readonly start: Game,
  pub readonly solution: List<Move>,
  pub readonly par: Size,
}
  // Every net can be cleared in the time given.
  claim can_be_cleared(@start)
  claim clears(@start, @solution)

// Plays the moves by the real rules, and says whether they're all allowed and free every dove.
pub fn clears(start: Game, moves: [Move]) -> Bool {
  claim if result { can_be_cleared(start) }

  var game = copy start
  for move in moves {
    invariant if can_be_cleared(game) { can_be_cleared(start) }

    game.play(move) catch _ { return false }
  }

  game.ending() == :cleared
}

// Looks for a quick solution, and allows the player its time and some to spare. Returns none if it
// finds no solution.
pub fn Puzzle.of(net: Net, mouse: Size, spare_percent: u8, edit rng: Rng) -> Puzzle? {
  // The time to spare is this share of par, rounded up to a whole tick.
  claim if result is some(puzzle) {
    spare = puzzle.start.ticks_left - puzzle.par
    (spare - 1) * 100 < puzzle.par * spare_percent <= spare * 100
  }

  (solution, par) = try quickest_found(Game.new(net, mouse, ample_ticks), edit rng)
  start = Game.new(net, mouse, par + (par * spare_percent).ceil_div(100))
  if clears(start, solution) { Puzzle { start, solution, par } } else { none }
}

fn quickest_found(start: Game, edit rng: Rng) -> (List<Move>, Size)? {
  var found = List<List<Size>>()
  for _ in 0..seam_searches {
    if seams.choose(start.net, edit rng) is some(cuts) { found.push_unique(cuts) }
  }

  found
    .filter_map(cuts => timed(start, try route.find(start.net, start.mouse, cuts)))
    .min_by(((_, ticks)) => ticks)
}

// Returns the moves up to the one that frees the last dove, and the time that they take.
fn timed(start: Game, moves: [Move]) -> (List<Move>, Size)? {
  var game = copy start
  for at, move in moves {
    game.play(move) catch _ { return none }
    if game.ending() == :cleared {
      return (copy moves[..at + 1], start.ticks_left - game.ticks_left)
    }
  }

  none
}
