test "the demo waits, finds its bridge, and goes on to another sky" {
  frame_time: u16 = each(16, 250)
  var demo = Demo(0)
  for _ in 0..2000 / frame_time { demo.advance(frame_time) }
  expect demo.round.stage == :moonlit and demo.round.thread.is_empty()
  for _ in 0..4000 / frame_time { demo.advance(frame_time) }
  expect demo.round.stage is :ended(verdict) and verdict.outcome == :found
  for _ in 0..8000 / frame_time { demo.advance(frame_time) }
  expect demo.round.stage == :moonlit and demo.round.sky != Demo(0).round.sky
}
