// Weaves a net at random. Nothing here makes sure that it can be cleared, which is Puzzle's job.
import random { Rng }
import ./net { Cord, Direction, Knot, Net, Thickness }
import ./pieces
import ./sketch { Sketch }

// A family is a strong dove, and one or two weak ones nearby that need its help.
pub data Pattern { columns: u8, rows: u8, families: u8, lone_doves: u8, inner_pegs: u8 }

const hole_chance = 0.1
const gap_chance = 0.12
const weight_chance = 0.4

const thicknesses = [
  Thickness.thread,
  :thread,
  :thread,
  :thread,
  :twine,
  :twine,
  :twine,
  :rope,
  :rope,
]

// How many steps a weak dove may be from its strong one.
const family_reach = 2

// Returns none if the net came out ragged, in pieces or without room for everything.
pub fn weave(pattern: Pattern, edit rng: Rng) -> Sketch? {
  var knots = tie_knots(pattern, edit rng)
  cords = tie_cords(knots, edit rng)
  if has_loose_end(knots.size, cords) { return none }
  for _ in 0..pattern.inner_pegs {
    knots[try bare_knot(knots, edit rng, _ => true)].is_pegged = true
  }

  for _ in 0..pattern.families {
    if not add_family(edit knots, edit rng) { return none }
  }

  for _ in 0..pattern.lone_doves {
    knots[try bare_knot(knots, edit rng, _ => true)].strength = rng.between(1, 4)
  }

  mouse = try bare_knot(knots, edit rng, _ => true)
  for at, edit knot in knots {
    if at != mouse and is_bare(knot) and rng.chance(weight_chance) {
      knot.weight = rng.between(1, 5)
    }
  }

  woven = Net.new(knots, cords)
  if not pieces.survey(woven, mouse).all(piece => piece.has_mouse) { return none }
  Sketch { net: woven, mouse }
}

// The corners are pegged, and any other knot may be missing.
fn tie_knots(pattern: Pattern, edit rng: Rng) -> List<Knot> {
  var knots = List<Knot>()
  for row in 0..pattern.rows {
    for column in 0..pattern.columns {
      is_corner =
        (row == 0 or row == pattern.rows - 1) and (column == 0 or column == pattern.columns - 1)
      if is_corner or not rng.chance(hole_chance) {
        knots.push(Knot { column, row, is_pegged: is_corner })
      }
    }
  }

  knots
}

fn tie_cords(knots: [Knot], edit rng: Rng) -> List<Cord> {
  var cords = List<Cord>()
  for from, knot in knots {
    for direction in [Direction.right, :down] {
      to = knots.find_where(other => knot.is_next_to(other, direction)) else continue
      if rng.chance(gap_chance) { continue }
      cords.push(Cord { from, to, thickness: thicknesses[rng.below(thicknesses.size)] })
    }
  }

  cords
}

// A net with knots that dangle by one cord doesn't look like a net, and is too easy to take apart.
fn has_loose_end(knot_count: Size, cords: [Cord]) -> Bool {
  for knot in 0..knot_count {
    if cords.count(cord => cord.touches(knot)) < 2 { return true }
  }

  false
}

// The strong dove can make up for what the weak ones lack, with little or nothing over. Returns
// false if there's no room.
fn add_family(edit knots: List<Knot>, edit rng: Rng) -> Bool {
  strong = bare_knot(knots, edit rng, _ => true) else return false
  home = knots[strong]
  knots[strong].strength = rng.between(1, 3)
  for _ in 0..rng.between(1, 2) {
    weak = bare_knot(knots, edit rng, knot => steps_between(knot, home) <= family_reach)
      else return false
    lack = rng.between(1, 3)
    knots[weak].strength = rng.between(1, 2)
    knots[weak].weight = knots[weak].strength + lack
    knots[strong].strength += lack
  }

  true
}

fn steps_between(a: Knot, b: Knot) -> Int {
  (Int(a.column) - Int(b.column)).abs() + (Int(a.row) - Int(b.row)).abs()
}

fn is_bare(knot: Knot) -> Bool {
  not knot.is_pegged and not knot.has_dove() and knot.weight == 0
}

fn bare_knot(knots: [Knot], edit rng: Rng, is_wanted: fn(Knot) -> Bool) -> Size? {
  var candidates = List<Size>()
  for at, knot in knots {
    if is_bare(knot) and is_wanted(knot) { candidates.push(at) }
  }

  rng.choice(candidates)
}
