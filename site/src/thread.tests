fn at(x: Int, y: Int) -> Point { Point { x, y } }

fn tapped(taps: [Point]) -> Thread {
  var thread = Thread()
  for tap in taps { thread.begin_stroke(tap) }
  thread
}

expect tapped([at(0, 5), at(40, 5)]).stitches == [at(0, 5), at(12, 5), at(24, 5), at(36, 5)]
expect tapped([at(7, 7), at(7, 7)]).stitches == [at(7, 7)]

test "a new stroke joins the nearer end" {
  thread = tapped([at(100, 0), at(124, 0), at(88, 0)])
  expect thread.stitches == [at(124, 0), at(112, 0), at(100, 0), at(88, 0)]
}

test "moving without a stroke draws nothing" {
  var thread = Thread()
  thread.draw_to(at(50, 50))
  expect thread.is_empty()
}

test "a slow hand lays no more stitches than a fast one" {
  var thread = tapped([at(0, 0)])
  for x in 0..=120 { thread.draw_to(at(x, 0)) }
  expect thread == tapped([at(0, 0), at(120, 0)])
}

test "a thread has no gaps" (taps: [(u8, u8)]) {
  stitches = tapped(taps.map(((x, y)) => at(Int(x), Int(y)))).stitches
  for i in 1..stitches.size {
    expect stitches[i - 1].distance(stitches[i]).is_near(12.0, 1.5)
  }
}

expect tapped([at(90, 0), at(1320, 0)]).reaches_across()
expect tapped([at(1500, 0), at(-50, 0)]).reaches_across()
expect not tapped([at(91, 0), at(1400, 0)]).reaches_across()
expect not tapped([at(0, 0), at(1309, 0)]).reaches_across()
