import ./geometry { Point }

fn row(y: Int, step: Int) -> List<Bird> {
  List.filled_by(8, i => Bird { at: Point { x: i * step, y }, heading: 0 })
}

expect blends_in(row(0, 100) + row(400, 100), 8)
expect blends_in(row(0, 102) + row(400, 100), 8)
expect not blends_in(row(0, 104) + row(400, 100), 8)
expect not blends_in(row(0, 96) + row(400, 100), 8)
expect not blends_in(row(0, 100), 8)

test "a bridge with the usual steps stands out if other birds press against it" {
  expect not blends_in(row(0, 100) + row(80, 100) + row(400, 100) + row(700, 100), 8)
}

test "a bridge with the usual room stands out if its steps are long" {
  // Every bird's nearest is 80 away. The bridge steps by 110, and the others by 80 or 110.
  others = row(80, 110) + row(400, 80)
  expect elbow_room(row(0, 110), row(0, 110) + others) == 80.0
  expect elbow_room(others, row(0, 110) + others) == 80.0
  expect not blends_in(row(0, 110) + others, 8)
}
