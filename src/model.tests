// A slow, plain version of the game, written from the spec. It flies pieces away one move at a
// time and remembers that, where the real game works it out afresh. It never ends a game early.
import random
import ./game { Game, Move }
import ./net { Cord, Digit, Direction, Knot, Net, Thickness }

type Place = (Int, Int)
type Spot = bare | peg | weight(Small) | dove(Small) | tangled_dove(Small, Small)
type Small = Int where 1 <= it <= 3

data Model {
  spots: Map<Place, Spot>,
  // A cord is listed from both of its ends, with the time that it takes to gnaw.
  cords: Map<(Place, Place), Int>,
  mouse: Place,
  ticks: Int,
}

fn Spot.amounts(self) -> (Digit, Digit) {
  match self {
    :bare | :peg => (0, 0)
    :weight(weight) => (0, weight)
    :dove(strength) => (strength, 0)
    :tangled_dove(strength, weight) => (strength, weight)
  }
}

fn Model.piece(self, start: Place) -> List<Place> {
  var piece: List<Place> = [start], next = 0
  while next < piece.size {
    for (from, to), _ in @cords {
      if from == piece[next] { piece.push_unique(to) }
    }

    next += 1
  }

  piece
}

fn Model.settle(edit self) {
  for place in @spots.keys() {
    if not @spots.has(place) { continue }
    piece = @piece(place)
    strength = piece.sum(each => @spots[each].amounts().0)
    weight = piece.sum(each => @spots[each].amounts().1) + piece.count(each => each == @mouse)
    if strength >= weight and not piece.any(each => @spots[each] is :peg) {
      @spots.retain((each, _) => not piece.has(each))
    }
  }
}

fn Model.is_cleared(self) -> Bool { @spots.all((_, spot) => spot.amounts().0 == 0) }

fn Model.play(edit self, move: Move) -> Bool {
  target = (@mouse.0 + move.direction.columns, @mouse.1 + move.direction.rows)
  gnaw_ticks = @cords.get((@mouse, target)) else return false
  ticks = if move.action is :gnaw { gnaw_ticks } else { 1 }
  if ticks > @ticks or not @spots.has(@mouse) { return false }
  @ticks -= ticks
  if move.action is :gnaw {
    _ = @cords.swap_remove((@mouse, target))
    _ = @cords.swap_remove((target, @mouse))
  } else {
    @mouse = target
  }

  @settle()
  true
}

// Tries every sequence of moves, with no limit on time.
fn Model.can_be_cleared(self) -> Bool {
  var waiting: List<Model> = [self], seen = Set<(Place, List<(Place, Place)>)>()
  while waiting.pop() is some(model) {
    if model.is_cleared() { return true }
    for action in game.Action.all {
      for direction in Direction.all {
        var next = Model { ..model, ticks: 7 }
        if not next.play(Move { action, direction }) { continue }
        state = (next.mouse, next.cords.keys().sorted())
        if seen.has(state) { continue }
        seen.add(state)
        waiting.push(next)
      }
    }
  }

  false
}

// Builds the same net of three knots by two for the game and for the model.
fn build(spots: [Spot; 6], strands: [Thickness?], ticks: u8) -> (Game, Model) {
  var model = Model { spots: Map(), cords: Map(), mouse: (0, 0), ticks }
  var knots = List<Knot>(), cords = List<Cord>()
  for at, spot in spots {
    model.spots[(at % 3, at / 3)] = spot
    (strength, weight) = spot.amounts()
    knots.push(Knot {
      column: u8(at % 3),
      row: u8(at / 3),
      is_pegged: spot is :peg,
      strength,
      weight,
    })
  }

  for at, (from, to) in [(0, 1), (2, 1), (3, 4), (4, 5), (0, 3), (4, 1), (2, 5)] {
    thickness = strands[at] else continue
    cords.push(Cord { from, to, thickness })
    a = (from % 3, from / 3)
    b = (to % 3, to / 3)
    model.cords[(a, b)] = [2, 4, 7][Int(thickness)]
    model.cords[(b, a)] = [2, 4, 7][Int(thickness)]
  }

  model.settle()
  (Game.new(Net.new(knots, cords), 0, ticks), model)
}

fn expect_agreement(spots: [Spot; 6], strands: [Thickness?], ticks: u8, moves: [Move]) {
  var (real, model) = build(spots, strands, ticks)
  for move in moves {
    if real.ending() is not none { break }
    var was_played = true
    real.play(move) catch _ { was_played = false }
    expect was_played == model.play(move)
    expect real.ticks_left == model.ticks and (real.mouse % 3, real.mouse / 3) == model.mouse
    for at, piece in real.survey() {
      expect piece.lifts() == not model.spots.has((at % 3, at / 3))
    }
  }

  match real.ending() {
    none => expect not model.is_cleared() and model.ticks > 0
    some(:cleared) => expect model.is_cleared()
    some(:caught) => expect not model.is_cleared() and model.ticks == 0
    some(:carried_off | :cut_off | :too_weak | :marooned) => expect not model.can_be_cleared()
  }
}

test "the game agrees with the model, and is only lost when it can't be won" (
  spots: [Spot; 6],
  strands: [Thickness?; 7],
  ticks: u8,
  moves: List<Move>,
) {
  expect_agreement(spots, strands, ticks, moves)
}

// Nets with gaps in them are mostly over before they begin, so these games are longer.
test "the same holds on a whole net with a peg" (
  spots: [Spot; 6],
  strands: [Thickness; 7],
  seed: u64,
) {
  var pegged = copy spots, rng = random.new(seed)
  pegged[rng.below(6)] = :peg
  moves = List.filled_by(60, _ => Move {
    action: if rng.chance(0.4) { :gnaw } else { :run },
    direction: Direction.all[rng.below(4)],
  })

  expect_agreement(pegged, strands.map(thickness => some(thickness)), 40, moves)
}
