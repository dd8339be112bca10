// The fowler's net: knots on a grid, and the cords between them.
import bytes { Bytes }

pub table Direction | columns: Int | rows: Int {
  up                | 0            | -1
  down              | 0            | 1
  left              | -1           | 0
  right             | 1            | 0
}

pub table Thickness | gnaw_ticks: Int {
  thread            | 2
  twine             | 4
  rope              | 7
}

claim 0 < Thickness.thread.gnaw_ticks < Thickness.twine.gnaw_ticks < Thickness.rope.gnaw_ticks

// A strength or a weight, which the screen shows as one digit.
pub type Digit = Int where 0 <= it <= 9

// A knot with no dove under it has a strength of 0. A dove and a weight on the same knot can't be
// parted, which is what makes a weak dove need a strong one.
pub data Knot {
  column: u8,
  row: u8,
  is_pegged: Bool = false,
  strength: Digit = 0,
  weight: Digit = 0,
}

pub fn Knot.has_dove(self) -> Bool { @strength > 0 }

pub fn Knot.is_next_to(self, other: Knot, direction: Direction) -> Bool {
  Int(other.column) - Int(@column) == direction.columns
    and Int(other.row) - Int(@row) == direction.rows
}

// `from` and `to` are positions in the net's list of knots.
pub data Cord { from: Size, to: Size, thickness: Thickness, is_cut: Bool = false }

pub fn Cord.touches(self, knot: Size) -> Bool { @from == knot or @to == knot }

pub fn Cord.far_end(self, knot: Size) -> Size {
  if @from == knot { @to } else { @from }
}

pub type Net { pub readonly knots: List<Knot>, pub readonly cords: List<Cord> }
  claim every cord in @cords { cord.from < @knots.size and cord.to < @knots.size }

  // The screen and the keys rely on these. A knot or a cord that broke one would weigh on the net
  // where the player couldn't see it, or couldn't gnaw it.
  claim has_one_knot_per_place(@knots)
  claim has_one_cord_per_gap(@cords)
  claim every cord in @cords { are_neighbors(@knots[cord.from], @knots[cord.to]) }

pub Net is Bytes

fn has_one_knot_per_place(knots: [Knot]) -> Bool {
  every a in 0..knots.size {
    every b in 0..a {
      knots[a].column != knots[b].column or knots[a].row != knots[b].row
    }
  }
}

fn has_one_cord_per_gap(cords: [Cord]) -> Bool {
  every a in 0..cords.size {
    every b in 0..a {
      not (cords[a].touches(cords[b].from) and cords[a].touches(cords[b].to))
    }
  }
}

fn are_neighbors(a: Knot, b: Knot) -> Bool {
  (Int(a.column) - Int(b.column)).abs() + (Int(a.row) - Int(b.row)).abs() == 1
}

pub fn Net.new(take knots: List<Knot>, take cords: List<Cord>) -> Net {
  require every cord in cords { cord.from < knots.size and cord.to < knots.size }
  require has_one_knot_per_place(knots), has_one_cord_per_gap(cords)
  require every cord in cords { are_neighbors(knots[cord.from], knots[cord.to]) }

  Net { knots, cords }
}

// Whether a step this way on the screen goes from one knot to the other.
spec fn lies_toward(from: Knot, to: Knot, direction: Direction) -> Bool {
  match direction {
    :up => to.column == from.column and to.row == from.row - 1
    :down => to.column == from.column and to.row == from.row + 1
    :left => to.row == from.row and to.column == from.column - 1
    :right => to.row == from.row and to.column == from.column + 1
  }
}

// Whether the cord at this position is whole, and leads this way from this knot.
pub spec fn Net.leads(self, at: Int, knot: Int, direction: Direction) -> Bool {
  cord = @cords.get(at) else return false
  (from, to) = (@knots[cord.from], @knots[cord.to])
  not cord.is_cut
    and ((cord.from == knot and lies_toward(from, to, direction))
      or (cord.to == knot and lies_toward(to, from, direction)))
}

// Returns the position of the whole cord that leads from this knot in this direction.
pub fn Net.cord_toward(self, knot: Size, direction: Direction) -> Size? {
  require knot < @knots.size
  claim if result is some(at) {
    at < @cords.size and not @cords[at].is_cut and @cords[at].touches(knot)
  }

  // No such cord is missed, and there's never more than one.
  claim every at in 0..@cords.size { @leads(at, knot, direction) == (result == at) }

  @cords.find_where(cord => {
    not cord.is_cut
      and cord.touches(knot)
      and @knots[knot].is_next_to(@knots[cord.far_end(knot)], direction)
  })
}

pub fn Net.cut(edit self, cord: Size) {
  require cord < @cords.size

  @cords[cord].is_cut = true
}
