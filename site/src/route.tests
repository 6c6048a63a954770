// With the legs to the two homes, this route is 112 + 700 + 340 + 700 + 112 long.
const path: List<Point> = [
  Point { x: 0, y: 250 },
  Point { x: 700, y: 250 },
  Point { x: 700, y: 590 },
  Point { x: 1400, y: 590 },
]

expect places(path, 0.0) == (weaver_home, cowherd_home)
expect places(path, 0.2) == (Point { x: 79, y: 250 }, Point { x: 1321, y: 590 })
expect places(path, 1.0) == (Point { x: 700, y: 395 }, Point { x: 700, y: 445 })
expect places(path.reversed(), 0.2) == places(path, 0.2)
