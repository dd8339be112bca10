// The fowler's net: knots on a grid, and the cords between them.

pub table Direction | columns: Int | rows: Int {
  up                | 0            | -1
  down              | 0            | 1
  left              | -1           | 0
  right             | 1            | 0
}

pub table Thickness | gnaw_ticks: Int {
  thread            | 2
  twine             | 4
  rope              | 7
}

claim 0 < Thickness.thread.gnaw_ticks < Thickness.twine.gnaw_ticks < Thickness.rope.gnaw_ticks

// A strength or a weight, which the screen shows as one digit.
pub type Digit = Int where 0 <= it <= 9

// A knot with no dove under it has a strength of 0. A dove and a weight on the same knot can't be
// parted, which is what makes a weak dove need a strong one.
pub data Knot {
  column: u8,
  row: u8,
  is_pegged: Bool = false,
  strength: Digit = 0,
  weight: Digit = 0,
}

pub fn Knot.has_dove(self) -> Bool { @strength > 0 }

pub fn Knot.is_next_to(self, other: Knot, direction: Direction) -> Bool {
  Int(other.column) - Int(@column) == direction.columns
    and Int(other.row) - Int(@row) == direction.rows
}

// `from` and `to` are positions in the net's list of knots.
pub data Cord { from: Size, to: Size, thickness: Thickness, is_cut: Bool = false }

pub fn Cord.touches(self, knot: Size) -> Bool { @from == knot or @to == knot }

pub fn Cord.far_end(self, knot: Size) -> Size {
  if @from == knot { @to } else { @from }
}

pub type Net { pub readonly knots: List<Knot>, pub readonly cords: List<Cord> }
  claim every cord in @cords { cord.from < @knots.size and cord.to < @knots.size }

pub fn Net.new(take knots: List<Knot>, take cords: List<Cord>) -> Net {
  require every cord in cords { cord.from < knots.size and cord.to < knots.size }

  Net { knots, cords }
}

// Returns the position of the whole cord that leads from this knot in this direction.
pub fn Net.cord_toward(self, knot: Size, direction: Direction) -> Size? {
  require knot < @knots.size
  claim if result is some(at) {
    at < @cords.size and not @cords[at].is_cut and @cords[at].touches(knot)
  }

  @cords.find_where(cord => {
    not cord.is_cut
      and cord.touches(knot)
      and @knots[knot].is_next_to(@knots[cord.far_end(knot)], direction)
  })
}

pub fn Net.cut(edit self, cord: Size) {
  require cord < @cords.size

  @cords[cord].is_cut = true
}
