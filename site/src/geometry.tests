const origin = Point { x: 0, y: 0 }

expect origin.distance(Point { x: -3, y: 4 }) == 5.0
expect origin.is_within(5, Point { x: 3, y: 4 })
expect not origin.is_within(5, Point { x: 4, y: 4 })

expect origin.direction_to(Point { x: 9, y: 0 }) == 0
expect origin.direction_to(Point { x: 0, y: 9 }) == 90
expect origin.direction_to(Point { x: -9, y: 0 }) == 180
expect origin.direction_to(Point { x: 9, y: -9 }) == 315
expect direction_of(-0.2) == 0 and direction_of(359.7) == 0

expect angle_between(350, 10) == 20
expect angle_between(0, 180) == 180

test "a move can be measured back" (direction: Direction) {
  there = origin.moved(100.0, F64(direction))
  expect origin.direction_to(there) == direction
  expect origin.distance(there).is_near(100.0, 1.0)
}
