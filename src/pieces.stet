// The connected pieces of a net, and the rule that says which of them lift.
//
// Nothing records that a piece has flown. That follows from the cuts and from where the mouse is,
// so it can't lag behind them.
import ./net { Cord, Net }

pub const mouse_weight = 1

pub data Piece {
  // Two knots are in the same piece exactly when their pieces have the same label.
  label: Size,
  pegs: Int,
  strength: Int,
  // This includes the mouse, if she's aboard.
  weight: Int,
  has_mouse: Bool,
}

pub fn Piece.lifts(self) -> Bool { @pegs == 0 and @strength >= @weight }

// Returns the piece that each knot is in, when the mouse is at this knot.
pub fn survey(net: Net, mouse: Size) -> List<Piece> {
  require mouse < net.knots.size

  labels = label_knots(net.knots.size, net.cords)
  labels.map(label => add_up(net, labels, label, has_mouse: labels[mouse] == label))
}

// Each knot starts with a label of its own, and each whole cord merges those of its two ends.
fn label_knots(count: Size, cords: [Cord]) -> List<Size> {
  var labels: List<Size> = List.filled_by(count, knot => knot)
  for cord in cords {
    (kept, merged) = (labels[cord.from], labels[cord.to])
    if cord.is_cut or kept == merged { continue }
    labels = labels.map(label => if label == merged { kept } else { label })
  }

  labels
}

fn add_up(net: Net, labels: [Size], label: Size, has_mouse: Bool) -> Piece {
  var piece = Piece { label, pegs: 0, strength: 0, weight: 0, has_mouse }
  for at, knot in net.knots {
    if labels[at] == label {
      if knot.is_pegged { piece.pegs += 1 }
      piece.strength += knot.strength
      piece.weight += knot.weight
    }
  }

  if has_mouse { piece.weight += mouse_weight }
  piece
}
