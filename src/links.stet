// A net's whole cords, listed by knot, for searches that visit each knot many times.
import ./net { Direction, Net }

// A cord as it's seen from one end. `knot` is its other end.
pub data Link { cord: Size, knot: Size, direction: Direction }

pub fn by_knot(net: Net) -> List<List<Link>> {
  List.filled_by(net.knots.size, knot => Direction.all.filter_map(direction => {
    cord = try net.cord_toward(knot, direction)
    Link { cord, knot: net.cords[cord].far_end(knot), direction }
  }))
}
