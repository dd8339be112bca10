// When a net can still be cleared, and why it can't be after each kind of loss. Nothing here is
// run.
import ./game { Game, Move }
import ./lift_rule { is_joined, piece_strength, piece_weight, should_lift }
import ./move_rule { is_move }
import ./net { Net }

// Whether some moves would free every dove in the time that's left. This doesn't ask `Game.ending`,
// so it plays on past a loss that's called early. Only flying off stops the mouse from moving.
pub spec fn can_be_cleared(game: Game) -> Bool {
  decreases game.ticks_left

  if game.has_freed_every_dove() { return true }
  not is_aloft(game) and any move: Move {
    any next: Game { is_move(game, move, next) and can_be_cleared(next) }
  }
}

pub spec fn is_aloft(game: Game) -> Bool { should_lift(game.net, game.mouse, game.mouse) }

pub spec fn is_trapped(game: Game, knot: Int) -> Bool {
  found = game.net.knots.get(knot) else return false
  found.strength > 0 and not should_lift(game.net, game.mouse, knot)
}

pub spec fn reaches_every_trapped_dove(game: Game) -> Bool {
  every knot in 0..game.net.knots.size {
    if is_trapped(game, knot) { is_joined(game.net.cords, knot, game.mouse) }
  }
}

// The strength of the chosen knots, less their weight.
pub spec fn surplus(net: Net, is_chosen: fn(Int) -> Bool) -> Int {
  range_list(0, net.knots.size)
    .sum(at => if is_chosen(at) { net.knots[at].strength - net.knots[at].weight } else { 0 })
}

pub spec fn trapped_surplus(game: Game) -> Int { surplus(game.net, knot => is_trapped(game, knot)) }

pub spec fn has_cord_at_mouse(game: Game) -> Bool {
  any cord in game.net.cords {
    not cord.is_cut and (cord.from == game.mouse or cord.to == game.mouse)
  }
}

// Works back from the win, a move at a time.
pub proof fn what_clearing_takes(game: Game) {
  decreases game.ticks_left
  claim if can_be_cleared(game) {
    reaches_every_trapped_dove(game) and trapped_surplus(game) >= 0
  }

  if not game.has_freed_every_dove() and not is_aloft(game) {
    prove every move: Move {
      every next: Game {
        if is_move(game, move, next) and can_be_cleared(next) {
          reaches_every_trapped_dove(game) and trapped_surplus(game) >= 0
        }
      }
    } by {
      what_clearing_takes(next)
      no_move_helps(game, move, next)
    }
  }
}

// No move wins back the way to a dove, or leaves the trapped doves any stronger.
proof fn no_move_helps(before: Game, move: Move, after: Game) {
  require is_move(before, move, after), not is_aloft(before)
  claim if reaches_every_trapped_dove(after) { reaches_every_trapped_dove(before) }
  claim trapped_surplus(after) <= trapped_surplus(before)

  if move.action is :run {
    run_helps_no_dove(before, move, after)
  } else {
    gnaw_opens_no_way(before, after)
    gnaw_adds_no_strength(before, after)
  }
}

proof fn run_helps_no_dove(before: Game, move: Move, after: Game) {
  require is_move(before, move, after), move.action is :run
  claim reaches_every_trapped_dove(after) == reaches_every_trapped_dove(before)
  claim trapped_surplus(after) == trapped_surplus(before)

  prove every knot: Int {
    is_joined(before.net.cords, knot, before.mouse)
      == is_joined(before.net.cords, knot, after.mouse)
  } by {
    lift_rule.whole_cords_join(before.net.cords, knot)
  }

  prove every knot in 0..before.net.knots.size {
    is_trapped(before, knot) == is_trapped(after, knot)
  }
}

spec fn is_gnaw(before: Game, after: Game) -> Bool {
  after.mouse == before.mouse
    and after.net.knots == before.net.knots
    and lift_rule.differ_only_at(before.net.cords, after.net.cords, before.mouse)
}

proof fn gnaw_opens_no_way(before: Game, after: Game) {
  require is_gnaw(before, after)
  claim if reaches_every_trapped_dove(after) { reaches_every_trapped_dove(before) }

  prove every knot in 0..before.net.knots.size {
    if is_trapped(before, knot) and not is_joined(before.net.cords, knot, before.mouse) {
      is_trapped(after, knot) and not is_joined(after.net.cords, knot, after.mouse)
    }
  } by {
    lift_rule.other_pieces_stay_as_they_are(before.net, after.net, before.mouse, knot)
  }
}

// What flies off takes at least as much strength with it as weight.
proof fn gnaw_adds_no_strength(before: Game, after: Game) {
  require is_gnaw(before, after), not is_aloft(before)
  claim trapped_surplus(after) <= trapped_surplus(before)

  knots = range_list(0, before.net.knots.size)
  leaves = knots.map(
    knot => should_lift(after.net, after.mouse, knot)
      and not should_lift(before.net, before.mouse, knot)
  )
  prove every knot in 0..knots.size {
    if should_lift(before.net, before.mouse, knot) { should_lift(after.net, after.mouse, knot) }
  } by {
    lift_rule.flown_piece_survives_cut(before.net, after.net, before.mouse, knot)
  }

  prove every a in 0..knots.size {
    every b in 0..knots.size {
      if is_joined(after.net.cords, a, b) { leaves[a] == leaves[b] }
    }
  } by {
    lift_rule.cutting_joins_nothing(before.net.cords, after.net.cords, before.mouse)
    lift_rule.joined_knots_lift_together(before.net, before.mouse, a, b)

    // So knots that are still joined agreed before the gnaw, and they agree after it too.
    lift_rule.joined_knots_lift_together(after.net, after.mouse, a, b)
  }

  lifting_pieces_carry_their_weight(after.net, after.mouse, leaves)
  prove trapped_surplus(after) + surplus(after.net, knot => leaves.get(knot) == true)
    <= trapped_surplus(before)
}

// Takes the chosen pieces away one at a time.
proof fn lifting_pieces_carry_their_weight(net: Net, mouse: Int, chosen: [Bool]) {
  require chosen.size == net.knots.size
  require every knot in 0..chosen.size {
    if chosen[knot] { should_lift(net, mouse, knot) }
  }

  require every a in 0..chosen.size {
    every b in 0..chosen.size {
      if is_joined(net.cords, a, b) { chosen[a] == chosen[b] }
    }
  }

  decreases chosen.count(each => each)
  claim surplus(net, knot => chosen.get(knot) == true) >= 0

  if chosen.find(true) is some(first) {
    rest =
      range_list(0, chosen.size).map(knot => chosen[knot] and not is_joined(net.cords, first, knot))
    lift_rule.whole_cords_join(net.cords, first)
    prove every a in 0..rest.size {
      every b in 0..rest.size {
        if is_joined(net.cords, a, b) { rest[a] == rest[b] }
      }
    } by {
      lift_rule.joined_knots_share_a_piece(net.cords, a, b)
    }

    lifting_pieces_carry_their_weight(net, mouse, rest)
    prove surplus(net, knot => is_joined(net.cords, first, knot))
      >= piece_strength(net, first) - piece_weight(net, mouse, first)
    prove surplus(net, knot => chosen.get(knot) == true)
      == surplus(net, knot => rest.get(knot) == true)
        + surplus(net, knot => is_joined(net.cords, first, knot))
  }
}
