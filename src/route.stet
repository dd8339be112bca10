// Finds a short way for the mouse to make a given set of cuts, without stranding herself.
//
// This is a beam search that adds one cut at a time, so the way isn't always the shortest.
import ./game { Move }
import ./links { Link }
import ./net { Net }
import ./pieces { mouse_weight }

const beam_width = 80

// How the mouse gets to a knot soonest: by running along `link` from the knot `from`.
data Arrival { runs: Int, from: Size, link: Link? }

// Some of the cuts have been made. `arrivals` is none for each knot that she can no longer reach.
data Progress { mouse: Size, cuts_left: List<Size>, moves: List<Move>, arrivals: List<Arrival?> }

// One more cut after the progress at `parent`: she runs to `knot`, and gnaws `link`.
data Step { move_count: Int, parent: Size, knot: Size, link: Link }

type Search { net: read Net, links: List<List<Link>>, cuts: [Size] }

// `cuts` are positions of cords. Returns none if it finds no order that works.
pub fn find(net: Net, mouse: Size, cuts: [Size]) -> List<Move>? {
  search = Search { net, links: links.by_knot(net), cuts }
  var beam: List<Progress> = [search.progress(mouse, copy cuts, [])]
  for _ in cuts { beam = search.extend(beam) }
  beam.first()?.moves
}

fn Search.progress(
  self,
  mouse: Size,
  take cuts_left: List<Size>,
  take moves: List<Move>,
) -> Progress {
  var is_whole = List.filled(@net.cords.size, true)
  for cord in @cuts { is_whole[cord] = false }
  for cord in cuts_left { is_whole[cord] = true }

  var arrivals = List<Arrival?>.filled(@links.size, none)
  arrivals[mouse] = Arrival { runs: 0, from: mouse, link: none }
  var queue: Deque<(Size, Int)> = Deque()
  queue.push_back((mouse, 0))
  while queue.pop_front() is some((from, runs)) {
    for link in @links[from] {
      if not is_whole[link.cord] or arrivals[link.knot] is not none { continue }
      arrivals[link.knot] = Arrival { runs: runs + 1, from, link }
      queue.push_back((link.knot, runs + 1))
    }
  }

  Progress { mouse, cuts_left, moves, arrivals }
}

// Returns the quickest ways to make one more cut, quickest first.
fn Search.extend(self, beam: [Progress]) -> List<Progress> {
  var next = List<Progress>(), seen = Set<(Size, List<Size>)>()
  for step in @steps_from(beam) {
    parent = beam[step.parent]
    cuts_left = parent.cuts_left.filter(cord => cord != step.link.cord)
    if not seen.add((step.knot, cuts_left)) { continue }

    var moves = parent.moves + parent.runs_to(step.knot)
    moves.push(Move { action: :gnaw, direction: step.link.direction })
    child = @progress(step.knot, cuts_left, moves)
    if @is_sound(child) { next.push(child) }
    if next.size == beam_width { break }
  }

  next
}

fn Search.steps_from(self, beam: [Progress]) -> List<Step> {
  var steps = List<Step>()
  for parent, progress in beam {
    for cord in progress.cuts_left {
      for knot in [@net.cords[cord].from, @net.cords[cord].to] {
        arrival = progress.arrivals[knot] else continue
        link =
          @links[knot].first_where(each => each.cord == cord) else panic("a cut is of a whole cord")
        steps.push(Step { move_count: progress.moves.size + arrival.runs, parent, knot, link })
      }
    }
  }

  steps.sort_by_int(step => step.move_count)
  steps
}

fn Progress.runs_to(self, target: Size) -> List<Move> {
  var moves = List<Move>(), knot = target
  while @arrivals[knot] is some(arrival) and arrival.link is some(link) {
    moves.push(Move { action: :run, direction: link.direction })
    knot = arrival.from
  }

  moves.reversed()
}

// Until the last cut, she has to stay on the ground and within reach of the rest. After it, she
// mustn't be what holds a dove down.
fn Search.is_sound(self, progress: Progress) -> Bool {
  var is_pegged = false, strength = 0, weight = mouse_weight
  for at, knot in @net.knots {
    if progress.arrivals[at] is none { continue }
    is_pegged = is_pegged or knot.is_pegged
    strength += knot.strength
    weight += knot.weight
  }

  is_aloft = not is_pegged and strength >= weight
  if progress.cuts_left.is_empty() { return is_aloft or strength == 0 }
  not is_aloft
    and progress.cuts_left.all(cord => progress.arrivals[@net.cords[cord].from] is not none)
}
