// The connected pieces of a net, and the rule that says which of them lift.
//
// Nothing records that a piece has flown. That follows from the cuts and from where the mouse is,
// so it can't lag behind them.
import ./lift_rule { is_joined, piece_pegs, piece_strength, piece_total, piece_weight, should_lift }
import ./net { Cord, Net }

pub const mouse_weight = 1

pub data Piece {
  // Two knots are in the same piece exactly when their pieces have the same label.
  label: Size,
  pegs: Int,
  strength: Int,
  // This includes the mouse, if she's aboard.
  weight: Int,
  has_mouse: Bool,
}

pub fn Piece.lifts(self) -> Bool { @pegs == 0 and @strength >= @weight }

// Whether these are the true sums for the piece that this knot is in. The player is shown them.
pub spec fn Piece.describes(self, net: Net, mouse: Int, knot: Int) -> Bool {
  @pegs == piece_pegs(net, knot)
    and @strength == piece_strength(net, knot)
    and @weight == piece_weight(net, mouse, knot)
    and @has_mouse == is_joined(net.cords, knot, mouse)
}

// Returns the piece that each knot is in, when the mouse is at this knot.
pub fn survey(net: Net, mouse: Size) -> List<Piece> {
  require mouse < net.knots.size
  claim result.size == net.knots.size
  claim every knot, piece in result { piece.lifts() == should_lift(net, mouse, knot) }
  claim every knot, piece in result { piece.describes(net, mouse, knot) }

  labels = label_knots(net.knots.size, net.cords)
  List.filled_by(labels.size, knot => add_up(net, labels, mouse, knot))
}

// Each knot starts with a label of its own, and each whole cord merges those of its two ends.
fn label_knots(count: Size, cords: [Cord]) -> List<Size> {
  proved require every cord in cords { cord.from < count and cord.to < count }
  claim result.size == count
  claim every a in 0..count {
    every b in 0..count { (result[a] == result[b]) == is_joined(cords, a, b) }
  }

  var labels: List<Size> = List.filled_by(count, knot => knot)
  for at, cord in cords {
    invariant labels.size == count

    // The labels are right for the cords so far.
    invariant every a in 0..count {
      every b in 0..count { (labels[a] == labels[b]) == is_joined(cords[..at], a, b) }
    }

    (kept, merged) = (labels[cord.from], labels[cord.to])
    if cord.is_cut or kept == merged { continue }
    labels = labels.map(label => if label == merged { kept } else { label })
  }

  labels
}

fn add_up(net: Net, labels: [Size], mouse: Size, knot: Size) -> Piece {
  proved require labels.size == net.knots.size and mouse < labels.size and knot < labels.size
  proved require every other in 0..labels.size {
    (labels[knot] == labels[other]) == is_joined(net.cords, knot, other)
  }

  claim result.lifts() == should_lift(net, mouse, knot)
  claim result.describes(net, mouse, knot)

  label = labels[knot]
  var pegs = 0, strength = 0, weight = 0
  for at, member in net.knots {
    // Each total covers the piece's knots before this one.
    invariant pegs == piece_total(net, knot, at, each => if each.is_pegged { 1 } else { 0 })

    // A knot with no dove adds 0.
    invariant strength == piece_total(net, knot, at, each => each.strength)

    // The mouse's weight is added after the loop.
    invariant weight == piece_total(net, knot, at, each => each.weight)

    if labels[at] == label {
      if member.is_pegged { pegs += 1 }
      strength += member.strength
      weight += member.weight
    }
  }

  has_mouse = labels[mouse] == label
  if has_mouse { weight += mouse_weight }
  Piece { label, pegs, strength, weight, has_mouse }
}
