import random

import ./helpers/skies { each_bend }

test "walks find bridges of every bend, flying both ways" {
  bend = each_bend()
  var rng = random.new(bend), bridges = List<List<Bird>>()
  for _ in 0..30_000 {
    if wander(bend, edit rng) is some(birds) { bridges.push(birds) }
  }

  expect bridges.count(birds => birds[0].at.x <= shore) >= 25
  expect bridges.count(birds => birds[0].at.x >= river_width - shore) >= 25
}
