fn knot_at(column: u8, row: u8) -> Knot { Knot { column, row } }
fn thread(from: Size, to: Size) -> Cord { Cord { from, to, thickness: :thread } }

test "two knots can't be in one place" {
  expect has_one_knot_per_place([knot_at(0, 0), knot_at(1, 0), knot_at(0, 1)])
  expect not has_one_knot_per_place([knot_at(0, 0), knot_at(1, 0), knot_at(0, 0)])
}

test "two cords can't tie the same knots, whichever way round they're given" {
  expect has_one_cord_per_gap([thread(0, 1), thread(1, 2), thread(3, 0)])
  expect not has_one_cord_per_gap([thread(0, 1), thread(1, 2), each(thread(0, 1), thread(1, 0))])
}

test "a cord can't be a loop, slant, or pass over a knot's place" {
  middle = knot_at(1, 1)
  expect are_neighbors(middle, each(knot_at(0, 1), knot_at(2, 1), knot_at(1, 0), knot_at(1, 2)))
  expect not are_neighbors(middle, each(middle, knot_at(2, 2), knot_at(0, 2), knot_at(3, 1)))
}
