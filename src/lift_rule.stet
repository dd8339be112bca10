// The lifting rule as the claims state it, and what follows from it. Nothing here is run.
import ./net { Cord, Knot, Net }

// Whether whole cords lead from one knot to the other, either without the last cord or across it.
pub spec fn is_joined(cords: [Cord], a: Int, b: Int) -> Bool {
  last = cords.last() else return a == b
  rest = cords[..cords.size - 1]
  if is_joined(rest, a, b) { return true }
  not last.is_cut
    and ((is_joined(rest, a, last.from) and is_joined(rest, last.to, b))
      or (is_joined(rest, a, last.to) and is_joined(rest, last.from, b)))
}

// The next two lemmas show that `is_joined` means what it says. A walk along whole cords never
// leaves its piece,
pub proof fn whole_cords_join(cords: [Cord], start: Int) {
  claim is_joined(cords, start, start)
  claim every cord in cords {
    cord.is_cut or is_joined(cords, start, cord.from) == is_joined(cords, start, cord.to)
  }
}

// and no piece spans a line that only cut cords cross.
pub proof fn cut_cords_part(cords: [Cord], side: [Int], a: Int, b: Int) {
  require every cord in cords { cord.is_cut or side.has(cord.from) == side.has(cord.to) }
  claim if is_joined(cords, a, b) { side.has(a) == side.has(b) }
}

// Adds up an amount over the knots before `end` that are in the same piece as this one.
pub spec fn piece_total(net: Net, knot: Int, end: Int, amount: fn(Knot) -> Int) -> Int {
  range_list(0, min(end, net.knots.size))
    .sum(at => if is_joined(net.cords, knot, at) { amount(net.knots[at]) } else { 0 })
}

pub spec fn piece_pegs(net: Net, knot: Int) -> Int {
  piece_total(net, knot, net.knots.size, each => if each.is_pegged { 1 } else { 0 })
}

pub spec fn piece_strength(net: Net, knot: Int) -> Int {
  piece_total(net, knot, net.knots.size, each => each.strength)
}

pub spec fn piece_weight(net: Net, mouse: Int, knot: Int) -> Int {
  rider = if is_joined(net.cords, knot, mouse) { 1 } else { 0 }
  piece_total(net, knot, net.knots.size, each => each.weight) + rider
}

// The rule in the spec's words, for the piece that this knot is in.
pub spec fn should_lift(net: Net, mouse: Int, knot: Int) -> Bool {
  piece_pegs(net, knot) == 0 and piece_strength(net, knot) >= piece_weight(net, mouse, knot)
}

// Being joined is an equivalence.
proof fn joined_knots_agree(cords: [Cord]) {
  claim every a: Int { is_joined(cords, a, a) }
  claim every a: Int {
    every b: Int { is_joined(cords, a, b) == is_joined(cords, b, a) }
  }

  claim every a: Int {
    every b: Int {
      every c: Int {
        if is_joined(cords, a, b) { is_joined(cords, a, c) == is_joined(cords, b, c) }
      }
    }
  }

  if not cords.is_empty() { joined_knots_agree(cords[..cords.size - 1]) }
}

pub proof fn joined_knots_share_a_piece(cords: [Cord], a: Int, b: Int) {
  require is_joined(cords, a, b)
  claim every other: Int { is_joined(cords, a, other) == is_joined(cords, b, other) }
  claim every other: Int { is_joined(cords, other, a) == is_joined(cords, other, b) }

  // This follows from being joined being an equivalence.
  joined_knots_agree(cords)
}

// The rule gives one answer for all of a piece.
pub proof fn joined_knots_lift_together(net: Net, mouse: Int, a: Int, b: Int) {
  require is_joined(net.cords, a, b)
  claim should_lift(net, mouse, a) == should_lift(net, mouse, b)

  joined_knots_share_a_piece(net.cords, a, b)
}

// Two lists of cords differ only in whether those that touch the mouse's knot are cut.
pub spec fn differ_only_at(before: [Cord], after: [Cord], mouse: Int) -> Bool {
  before.size == after.size and every at in 0..before.size {
    after[at] == before[at]
      or (not before[at].is_cut
        and after[at].is_cut
        and (before[at].from == mouse or before[at].to == mouse))
  }
}

proof fn other_pieces_are_untouched(before: [Cord], after: [Cord], mouse: Int, knot: Int) {
  require differ_only_at(before, after, mouse), not is_joined(before, knot, mouse)
  claim every other: Int {
    is_joined(after, knot, other) == is_joined(before, knot, other)
  }

  if before.last() is some(last) {
    rest = before.size - 1
    joined_knots_agree(before[..rest])
    other_pieces_are_untouched(before[..rest], after[..rest], mouse, knot)
    if not is_joined(before[..rest], last.from, mouse) {
      other_pieces_are_untouched(before[..rest], after[..rest], mouse, last.from)
    }

    if not is_joined(before[..rest], last.to, mouse) {
      other_pieces_are_untouched(before[..rest], after[..rest], mouse, last.to)
    }
  }
}

pub proof fn other_pieces_stay_as_they_are(before: Net, after: Net, mouse: Int, knot: Int) {
  require before.knots == after.knots, differ_only_at(before.cords, after.cords, mouse)
  require not is_joined(before.cords, knot, mouse)
  claim not is_joined(after.cords, knot, mouse)
  claim should_lift(after, mouse, knot) == should_lift(before, mouse, knot)

  other_pieces_are_untouched(before.cords, after.cords, mouse, knot)
}

pub proof fn cutting_joins_nothing(before: [Cord], after: [Cord], mouse: Int) {
  require differ_only_at(before, after, mouse)
  claim every a: Int {
    every b: Int {
      if is_joined(after, a, b) { is_joined(before, a, b) }
    }
  }

  if not before.is_empty() {
    cutting_joins_nothing(before[..before.size - 1], after[..before.size - 1], mouse)
  }
}

// Nothing that she cuts from a piece on the ground can bring down one that has lifted.
pub proof fn flown_piece_survives_cut(before: Net, after: Net, mouse: Int, knot: Int) {
  require before.knots == after.knots, differ_only_at(before.cords, after.cords, mouse)
  require not should_lift(before, mouse, mouse)
  claim if should_lift(before, mouse, knot) { should_lift(after, mouse, knot) }

  if is_joined(before.cords, knot, mouse) {
    joined_knots_lift_together(before, mouse, knot, mouse)
  } else {
    other_pieces_stay_as_they_are(before, after, mouse, knot)
  }
}
