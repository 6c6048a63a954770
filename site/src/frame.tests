// With its banks and overhangs, the sky is 1700 by 920.
expect Frame.fit(Box { left: 0.0, top: 50.0, width: 850.0, height: 500.0 })
  == Frame { left: 75.0, top: 90.0, scale: 0.5, is_upright: false }

test "on a phone, the banks are at the top and the bottom" {
  frame = Frame.fit(Box { left: 0.0, top: 0.0, width: 460.0, height: 900.0 })
  expect frame.to_window(Point { x: 0, y: 0 }) == (20.0, 100.0)
  expect frame.to_window(Point { x: 1400, y: 0 }) == (20.0, 800.0)
  expect frame.to_window(Point { x: 0, y: 840 }) == (440.0, 100.0)
}

test "a pointer on a bird is at that bird, in any window" (width: u16, height: u16, point: Point) {
  frame = Frame.fit(Box { left: 3.0, top: 60.0, width: F64(width), height: F64(height) })
  (x, y) = frame.to_window(point)
  expect frame.to_sky(x, y) == point
}
