// Finds a short way for the mouse to make a given set of cuts, without stranding herself.
//
// This is a beam search that adds one cut at a time, so the way isn't always the shortest.
import ./game { Move }
import ./links { Link }
import ./net { Net }
import ./pieces { mouse_weight }

const beam_width = 80

// How the mouse gets to a knot soonest: by running along `link` from the knot `from`.
data Arrival { runs: Int, from: Size, link: Link? }

// A way to make some of the cuts. `arrivals` is none for each knot that she can no longer reach.
data Plan { mouse: Size, cuts_left: List<Size>, moves: List<Move>, arrivals: List<Arrival?> }

// One more cut after the plan at `parent`: she runs to `knot`, and gnaws `link`.
data NextCut { move_count: Int, parent: Size, knot: Size, link: Link }

type Search { net: read Net, links: List<List<Link>>, cuts: [Size] }

// `cuts` are positions of cords. Returns none if it finds no order that works.
pub fn find(net: Net, mouse: Size, cuts: [Size]) -> List<Move>? {
  search = Search { net, links: links.by_knot(net), cuts }
  var beam: List<Plan> = [search.plan(mouse, copy cuts, [])]
  for _ in cuts { beam = search.extend(beam) }
  beam.first()?.moves
}

fn Search.plan(self, mouse: Size, take cuts_left: List<Size>, take moves: List<Move>) -> Plan {
  var is_whole = List.filled(@net.cords.size, true)
  for cord in @cuts { is_whole[cord] = false }
  for cord in cuts_left { is_whole[cord] = true }

  var arrivals = List<Arrival?>.filled(@links.size, none)
  arrivals[mouse] = Arrival { runs: 0, from: mouse, link: none }
  var queue: Deque<(Size, Int)> = Deque()
  queue.push_back((mouse, 0))
  while queue.pop_front() is some((from, runs)) {
    for link in @links[from] {
      if not is_whole[link.cord] or arrivals[link.knot] is not none { continue }
      arrivals[link.knot] = Arrival { runs: runs + 1, from, link }
      queue.push_back((link.knot, runs + 1))
    }
  }

  Plan { mouse, cuts_left, moves, arrivals }
}

// Returns the quickest ways to make one more cut, quickest first.
fn Search.extend(self, beam: [Plan]) -> List<Plan> {
  var next = List<Plan>(), seen = Set<(Size, List<Size>)>()
  for cut in @next_cuts(beam) {
    parent = beam[cut.parent]
    cuts_left = parent.cuts_left.filter(cord => cord != cut.link.cord)
    if not seen.add((cut.knot, cuts_left)) { continue }

    var moves = parent.moves + parent.runs_to(cut.knot)
    moves.push(Move { action: :gnaw, direction: cut.link.direction })
    child = @plan(cut.knot, cuts_left, moves)
    if @is_sound(child) { next.push(child) }
    if next.size == beam_width { break }
  }

  next
}

fn Search.next_cuts(self, beam: [Plan]) -> List<NextCut> {
  var next = List<NextCut>()
  for parent, plan in beam {
    for cord in plan.cuts_left {
      for knot in [@net.cords[cord].from, @net.cords[cord].to] {
        arrival = plan.arrivals[knot] else continue
        link =
          @links[knot].first_where(each => each.cord == cord) else panic("a cut is of a whole cord")
        next.push(NextCut { move_count: plan.moves.size + arrival.runs, parent, knot, link })
      }
    }
  }

  next.sort_by_int(cut => cut.move_count)
  next
}

fn Plan.runs_to(self, target: Size) -> List<Move> {
  var moves = List<Move>(), knot = target
  while @arrivals[knot] is some(arrival) and arrival.link is some(link) {
    moves.push(Move { action: :run, direction: link.direction })
    knot = arrival.from
  }

  moves.reversed()
}

// Until the last cut, she has to stay on the ground and within reach of the rest. After it, she
// mustn't be what holds a dove down.
fn Search.is_sound(self, plan: Plan) -> Bool {
  var is_pegged = false, strength = 0, weight = mouse_weight
  for at, knot in @net.knots {
    if plan.arrivals[at] is none { continue }
    is_pegged = is_pegged or knot.is_pegged
    strength += knot.strength
    weight += knot.weight
  }

  is_aloft = not is_pegged and strength >= weight
  if plan.cuts_left.is_empty() { return is_aloft or strength == 0 }
  not is_aloft and plan.cuts_left.all(cord => plan.arrivals[@net.cords[cord].from] is not none)
}
