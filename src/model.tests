// A slow, plain version of the game, written from the spec. It flies pieces away one move at a
// time and remembers that, where the real game works it out afresh. It never ends a game early.
import random
import ./game { Ending, Game, Move }
import ./net { Cord, Digit, Direction, Knot, Net, Thickness }

pub type Place = (Int, Int)
type Spot = bare | peg | weight(Small) | dove(Small) | tangled_dove(Small, Small)
type Small = Int where 1 <= it <= 3

// What's on a knot.
pub data Load { is_pegged: Bool = false, strength: Digit = 0, weight: Digit = 0 }

pub data Model {
  // The knots that haven't flown.
  spots: Map<Place, Load>,
  // A cord is listed from both of its ends, with the time that it takes to gnaw.
  cords: Map<(Place, Place), Int>,
  mouse: Place,
  ticks: Int,
}

fn Spot.load(self) -> Load {
  match self {
    :bare => Load {}
    :peg => Load { is_pegged: true }
    :weight(weight) => Load { weight }
    :dove(strength) => Load { strength }
    :tangled_dove(strength, weight) => Load { strength, weight }
  }
}

// Copies a game that hasn't begun.
pub fn Model.of(start: Game) -> Model {
  places: List<Place> = start.net.knots.map(knot => (Int(knot.column), Int(knot.row)))
  var model = Model {
    spots: Map(),
    cords: Map(),
    mouse: places[start.mouse],
    ticks: start.ticks_left,
  }

  for at, knot in start.net.knots {
    model.spots[places[at]] = Load {
      is_pegged: knot.is_pegged,
      strength: knot.strength,
      weight: knot.weight,
    }
  }

  for cord in start.net.cords {
    ticks = [2, 4, 7][Int(cord.thickness)]
    model.cords[(places[cord.from], places[cord.to])] = ticks
    model.cords[(places[cord.to], places[cord.from])] = ticks
  }

  model.settle()
  model
}

pub fn step(from: Place, direction: Direction) -> Place {
  (column, row) = from
  match direction {
    :up => (column, row - 1)
    :down => (column, row + 1)
    :left => (column - 1, row)
    :right => (column + 1, row)
  }
}

pub fn Model.piece(self, start: Place) -> List<Place> {
  var piece: List<Place> = [start], next = 0
  while next < piece.size {
    for direction in Direction.all {
      to = step(piece[next], direction)
      if @cords.has((piece[next], to)) { piece.push_unique(to) }
    }

    next += 1
  }

  piece
}

fn Model.settle(edit self) {
  for place in @spots.keys() {
    if not @spots.has(place) { continue }
    piece = @piece(place)
    strength = piece.sum(each => @spots[each].strength)
    weight = piece.sum(each => @spots[each].weight) + piece.count(each => each == @mouse)
    if strength >= weight and not piece.any(each => @spots[each].is_pegged) {
      @spots.retain((each, _) => not piece.has(each))
    }
  }
}

fn Model.is_cleared(self) -> Bool { @spots.all((_, load) => load.strength == 0) }

// The ending that NOTES.md calls for. `play` takes no notice of it.
pub fn Model.ending(self) -> Ending? {
  if @is_cleared() { return :cleared }
  if not @spots.has(@mouse) { return :carried_off }
  doves = @spots.keys().filter(place => @spots[place].strength > 0)
  within_reach = @piece(@mouse)
  if not doves.all(place => within_reach.has(place)) { return :cut_off }
  if doves.sum(place => @spots[place].strength) < doves.sum(place => @spots[place].weight) {
    return :too_weak
  }

  if within_reach.size == 1 { return :marooned }
  if @ticks == 0 { :caught } else { none }
}

pub fn Model.play(edit self, move: Move) -> Bool {
  target = step(@mouse, move.direction)
  gnaw_ticks = @cords.get((@mouse, target)) else return false
  ticks = if move.action is :gnaw { gnaw_ticks } else { 1 }
  if ticks > @ticks or not @spots.has(@mouse) { return false }
  @ticks -= ticks
  if move.action is :gnaw {
    _ = @cords.swap_remove((@mouse, target))
    _ = @cords.swap_remove((target, @mouse))
  } else {
    @mouse = target
  }

  @settle()
  true
}

// Tries every sequence of moves, with no limit on time.
fn Model.can_be_cleared(self) -> Bool {
  var waiting: List<Model> = [self], seen = Set<(Place, List<(Place, Place)>)>()
  while waiting.pop() is some(model) {
    if model.is_cleared() { return true }
    for action in game.Action.all {
      for direction in Direction.all {
        var next = Model { ..model, ticks: 7 }
        if not next.play(Move { action, direction }) { continue }
        state = (next.mouse, next.cords.keys().sorted())
        if seen.has(state) { continue }
        seen.add(state)
        waiting.push(next)
      }
    }
  }

  false
}

// Builds a net of three knots by two.
fn build(spots: [Spot; 6], strands: [Thickness?], ticks: u8) -> Game {
  var knots = List<Knot>(), cords = List<Cord>()
  for at, spot in spots {
    Load { is_pegged, strength, weight } = spot.load()
    knots.push(Knot { column: u8(at % 3), row: u8(at / 3), is_pegged, strength, weight })
  }

  for at, (from, to) in [(0, 1), (2, 1), (3, 4), (4, 5), (0, 3), (4, 1), (2, 5)] {
    if strands[at] is some(thickness) { cords.push(Cord { from, to, thickness }) }
  }

  Game.new(Net.new(knots, cords), 0, ticks)
}

fn expect_agreement(spots: [Spot; 6], strands: [Thickness?], ticks: u8, moves: [Move]) {
  var real = build(spots, strands, ticks)
  var model = Model.of(real)
  for move in moves {
    if real.ending() is not none { break }
    var was_played = true
    real.play(move) catch _ { was_played = false }
    expect was_played == model.play(move)
    expect real.ending() == model.ending()
    expect real.ticks_left == model.ticks and (real.mouse % 3, real.mouse / 3) == model.mouse
    for at, piece in real.survey() {
      expect piece.lifts() == not model.spots.has((at % 3, at / 3))
    }
  }

  match real.ending() {
    none => expect not model.is_cleared() and model.ticks > 0
    some(:cleared) => expect model.is_cleared()
    some(:caught) => expect not model.is_cleared() and model.ticks == 0
    some(:carried_off | :cut_off | :too_weak | :marooned) => expect not model.can_be_cleared()
  }
}

test "the game agrees with the model, and is only lost when it can't be won" (
  spots: [Spot; 6],
  strands: [Thickness?; 7],
  ticks: u8,
  moves: List<Move>,
) {
  expect_agreement(spots, strands, ticks, moves)
}

// Nets with gaps in them are mostly over before they begin, so these games are longer.
test "the game agrees with the model in long games on a whole net with a peg" (
  spots: [Spot; 6],
  strands: [Thickness; 7],
  seed: u64,
) {
  var pegged = copy spots, rng = random.new(seed)
  pegged[rng.below(6)] = :peg
  moves = List.filled_by(60, _ => Move {
    action: if rng.chance(0.4) { :gnaw } else { :run },
    direction: Direction.all[rng.below(4)],
  })

  expect_agreement(pegged, strands.map(thickness => some(thickness)), 40, moves)
}
