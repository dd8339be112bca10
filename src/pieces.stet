// The connected pieces of a net, and the rule that says which of them lift.
//
// Nothing records that a piece has flown. That follows from the cuts and from where the mouse is,
// so it can't lag behind them.
import ./net { Cord, Knot, Net }

pub const mouse_weight = 1

pub data Piece {
  // Two knots are in the same piece exactly when their pieces have the same label.
  label: Size,
  pegs: Int,
  strength: Int,
  // This includes the mouse, if she's aboard.
  weight: Int,
  has_mouse: Bool,
}

pub fn Piece.lifts(self) -> Bool { @pegs == 0 and @strength >= @weight }

// Whether whole cords lead from one knot to the other, either without the last cord or across it.
pub spec fn is_joined(cords: [Cord], a: Int, b: Int) -> Bool {
  last = cords.last() else return a == b
  rest = cords[..cords.size - 1]
  if is_joined(rest, a, b) { return true }
  not last.is_cut
    and ((is_joined(rest, a, last.from) and is_joined(rest, last.to, b))
      or (is_joined(rest, a, last.to) and is_joined(rest, last.from, b)))
}

// The next two lemmas show that `is_joined` means what it says. A walk along whole cords never
// leaves its piece,
pub proof fn whole_cords_join(cords: [Cord], start: Int) {
  claim is_joined(cords, start, start)
  claim every cord in cords {
    cord.is_cut or is_joined(cords, start, cord.from) == is_joined(cords, start, cord.to)
  }
}

// and no piece spans a line that only cut cords cross.
pub proof fn cut_cords_part(cords: [Cord], side: [Int], a: Int, b: Int) {
  require every cord in cords { cord.is_cut or side.has(cord.from) == side.has(cord.to) }
  claim if is_joined(cords, a, b) { side.has(a) == side.has(b) }
}

// Adds up an amount over the knots before `end` that are in the same piece as this one.
spec fn piece_total(net: Net, knot: Int, end: Int, amount: fn(Knot) -> Int) -> Int {
  range_list(0, min(end, net.knots.size))
    .sum(at => if is_joined(net.cords, knot, at) { amount(net.knots[at]) } else { 0 })
}

// The rule in the spec's words, for the piece that this knot is in.
pub spec fn should_lift(net: Net, mouse: Int, knot: Int) -> Bool {
  end = net.knots.size
  rider = if is_joined(net.cords, knot, mouse) { 1 } else { 0 }
  piece_total(net, knot, end, each => if each.is_pegged { 1 } else { 0 }) == 0
    and piece_total(net, knot, end, each => each.strength)
      >= piece_total(net, knot, end, each => each.weight) + rider
}

// Returns the piece that each knot is in, when the mouse is at this knot.
pub fn survey(net: Net, mouse: Size) -> List<Piece> {
  require mouse < net.knots.size
  claim result.size == net.knots.size
  claim every knot, piece in result { piece.lifts() == should_lift(net, mouse, knot) }
  claim every knot, piece in result { piece.has_mouse == is_joined(net.cords, knot, mouse) }

  labels = label_knots(net.knots.size, net.cords)
  List.filled_by(labels.size, knot => add_up(net, labels, mouse, knot))
}

// Each knot starts with a label of its own, and each whole cord merges those of its two ends.
fn label_knots(count: Size, cords: [Cord]) -> List<Size> {
  proved require every cord in cords { cord.from < count and cord.to < count }
  claim result.size == count
  claim every a in 0..count {
    every b in 0..count { (result[a] == result[b]) == is_joined(cords, a, b) }
  }

  var labels: List<Size> = List.filled_by(count, knot => knot)
  for at, cord in cords {
    invariant labels.size == count
    invariant every a in 0..count {
      every b in 0..count { (labels[a] == labels[b]) == is_joined(cords[..at], a, b) }
    }

    (kept, merged) = (labels[cord.from], labels[cord.to])
    if cord.is_cut or kept == merged { continue }
    labels = labels.map(label => if label == merged { kept } else { label })
  }

  labels
}

fn add_up(net: Net, labels: [Size], mouse: Size, knot: Size) -> Piece {
  proved require labels.size == net.knots.size and mouse < labels.size and knot < labels.size
  proved require every other in 0..labels.size {
    (labels[knot] == labels[other]) == is_joined(net.cords, knot, other)
  }

  claim result.lifts() == should_lift(net, mouse, knot)
  claim result.has_mouse == is_joined(net.cords, knot, mouse)

  label = labels[knot]
  var pegs = 0, strength = 0, weight = 0
  for at, member in net.knots {
    invariant pegs == piece_total(net, knot, at, each => if each.is_pegged { 1 } else { 0 })
    invariant strength == piece_total(net, knot, at, each => each.strength)
    invariant weight == piece_total(net, knot, at, each => each.weight)

    if labels[at] == label {
      if member.is_pegged { pegs += 1 }
      strength += member.strength
      weight += member.weight
    }
  }

  has_mouse = labels[mouse] == label
  if has_mouse { weight += mouse_weight }
  Piece { label, pegs, strength, weight, has_mouse }
}
