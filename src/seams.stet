// Chooses where to cut a net, so that every dove can fly and there's little to gnaw.
//
// Each knot is marked as rising or staying, and the cuts are the cords between the two kinds. Two
// pieces that can each lift can lift together, so there's no need to cut between rising knots. The
// marks are improved by simulated annealing, which finds good seams but not always the best.
import random { Rng }
import ./game { run_ticks }
import ./links { Link }
import ./net { Net }

const flips_per_knot = 60

// These are in ticks. The search passes through marks that leave a piece too heavy, at a price.
const starting_heat = 8.0
const overload_price = 18
const price_per_excess_weight = 5

data Cost { ticks: Int, penalty: Int }

fn Cost.total(self) -> Int { @ticks + @penalty }

// Returns the positions of the cords to cut, or none if this search found no way.
pub fn choose(net: Net, edit rng: Rng) -> List<Size>? {
  linked = links.by_knot(net)
  var undecided = List<Size>()
  for at, knot in net.knots {
    if not knot.is_pegged and not knot.has_dove() { undecided.push(at) }
  }

  var rises = net.knots.map(knot => knot.has_dove() or (not knot.is_pegged and rng.chance(0.5)))
  var current = cost_of(net, linked, rises)
  var best: List<Bool>? = none, best_ticks = Int.max_value()
  flips = flips_per_knot * undecided.size
  for flips_left in reverse 0..=flips {
    if current.penalty == 0 and current.ticks < best_ticks {
      best = rises
      best_ticks = current.ticks
    }

    knot = rng.choice(undecided) else break
    rises[knot] = not rises[knot]
    flipped = cost_of(net, linked, rises)
    heat = starting_heat * F64(flips_left + 1) / F64(flips)
    if rng.float() < (F64(current.total() - flipped.total()) / heat).exp() {
      current = flipped
    } else {
      rises[knot] = not rises[knot]
    }
  }

  seam(net, try best)
}

fn seam(net: Net, rises: [Bool]) -> List<Size> {
  var cuts = List<Size>()
  for at, cord in net.cords {
    if rises[cord.from] != rises[cord.to] { cuts.push(at) }
  }

  cuts
}

// Allows one run for each cut.
fn cost_of(net: Net, linked: [List<Link>], rises: [Bool]) -> Cost {
  var total = Cost { ticks: 0, penalty: 0 }
  var is_seen = List.filled(rises.size, false), waiting = List<Size>()
  for start in 0..rises.size {
    if not rises[start] or is_seen[start] { continue }
    var excess_weight = 0
    is_seen[start] = true
    waiting.push(start)
    while waiting.pop() is some(knot) {
      excess_weight += net.knots[knot].weight - net.knots[knot].strength
      for link in linked[knot] {
        if not rises[link.knot] {
          total.ticks += net.cords[link.cord].thickness.gnaw_ticks + run_ticks
        } else if not is_seen[link.knot] {
          is_seen[link.knot] = true
          waiting.push(link.knot)
        }
      }
    }

    if excess_weight > 0 {
      total.penalty += overload_price + price_per_excess_weight * excess_weight
    }
  }

  total
}
