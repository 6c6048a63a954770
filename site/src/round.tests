import random

import ./sky

fn new_round(look: Look) -> Round {
  var rng = random.new(3)
  Round(sky.deal(20, edit rng), look)
}

fn trace_bridge(edit round: Round) {
  path = round.sky.path()
  round.begin_stroke(path[0])
  for bird in path { round.draw_to(bird) }
}

test "the moon stays out for as long as the look says" {
  (look, length) = each((Look.glance, 3000), (Look.look, 6000), (Look.gaze, 12_000))
  var round = new_round(look)
  round.advance(1199)
  expect round.stage == :waiting
  round.advance(1)
  round.advance(u16(length - 1))
  expect round.stage == :moonlit
  round.advance(1)
  expect round.stage == :dark
}

test "nothing can be traced or ended before the moon is out" {
  var round = new_round(:look)
  trace_bridge(edit round)
  expect round.thread.is_empty() and round.end() is none
}

test "a bridge can be traced in the dark, and the round then ends once" {
  var round = new_round(:look)
  round.advance(1200)
  round.advance(6000)
  trace_bridge(edit round)
  expect round.end()?.outcome == :found
  ended = copy round
  round.clear_thread()
  round.draw_to(Point { x: 0, y: 0 })
  expect round.end() is none and round == ended
}
