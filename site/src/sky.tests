import random

import ./flock { river_length, river_width }

fn skies(bend: Bend, count: Size) -> List<Sky> {
  var rng = random.new(bend), dealt = List<Sky>()
  for _ in 0..count { dealt.push(deal(bend, edit rng)) }
  dealt
}

test "a seed always deals the same sky, and the next deal is different" {
  expect skies(40, 2) == skies(40, 2)
  expect skies(40, 2)[0] != skies(40, 2)[1]
}

// Most tries are a short walk and no more. At the sharpest bend, about one in 1000 gives a sky.
test "a deal ends, since tries keep succeeding at every bend" {
  bend: Bend = each(20, 30, 40, 50, 60, 70, 80)
  var rng = random.new(7), dealt = 0
  for _ in 0..20_000 {
    if try_dealing(bend, edit rng) is not none { dealt += 1 }
    if dealt == 5 { break }
  }

  expect dealt == 5
}

// This measures with floats and dot products, and shares no code with the rules.
fn misalignment(from: Bird, to: Bird) -> F64 {
  (dx, dy) = (F64(to.at.x - from.at.x), F64(to.at.y - from.at.y))
  length = dx.hypot(dy)
  if length == 0.0 or length > 112.0 { return 180.0 }
  errors = [from, to].map(bird => {
    radians = F64(bird.heading).to_radians()
    ((dx * radians.cos() + dy * radians.sin()) / length).clamp(-1.0, 1.0).acos().to_degrees()
  })

  max(errors[0], errors[1])
}

fn chains_from(birds: [Bird], chain: List<Int>, roughest: F64) -> List<List<Int>> {
  var found: List<List<Int>> = [chain]
  for next, bird in birds {
    if not chain.has(next) and misalignment(birds[chain[chain.size - 1]], bird) <= roughest {
      found.append(chains_from(birds, chain + [next], roughest))
    }
  }

  found
}

test "a plain search for smooth chains finds the bridge and nothing else of any length" {
  for sky in skies(each(20, 50, 80), 3) {
    var roughest = 0.0
    for i in 1..sky.span {
      roughest = max(roughest, misalignment(sky.birds[i - 1], sky.birds[i]))
    }

    expect roughest < F64(sky.bend) / 2.0 + 5.5
    for first in 0..sky.birds.size {
      for chain in chains_from(sky.birds, [first], roughest) {
        if chain.size < 4 { continue }
        expect chain == List.filled_by(chain.size, i => first + i) and chain.all(i => i < sky.span)
      }
    }
  }
}

// How many birds are within `radius` of a bird, on average. Birds near an edge are left out.
fn crowding(dealt: [Sky], radius: Int, of_bridge: Bool) -> F64 {
  var neighbors = 0, birds = 0
  for sky in dealt {
    for i, bird in sky.birds {
      if (i < sky.span) != of_bridge { continue }
      Point { x, y } = bird.at
      if min(min(x, river_width - x), min(y, river_length - y)) < radius { continue }
      neighbors += sky.birds.count(other => other.at.is_within(radius, bird.at)) - 1
      birds += 1
    }
  }

  F64(neighbors) / F64(birds)
}

test "the flock is no thicker or thinner around the bridge" {
  dealt = skies(each(20, 50, 80), 30)
  for radius in [100, 130, 180] {
    ratio = crowding(dealt, radius, true) / crowding(dealt, radius, false)
    expect ratio.is_near(1.0, 0.05)
  }
}
