import math
import random
import tasks

import ./flock { river_length, river_width }
import ./helpers/skies { each_bend, skies }

test "a seed always deals the same sky, and the next deal is different" {
  expect skies(40, 2) == skies(40, 2)
  expect skies(40, 2)[0] != skies(40, 2)[1]
}

// A test counts CPU time in steps, so these limits are the same on every machine. They cover all of
// a deal's work, however it's divided between walks, flocks and tries.
test "the wait for a sky is short at every bend, on average and at worst" {
  set_time_limit(5m)
  bend = each_bend()
  expect tasks.isolated(limits: tasks.Limits { cpu: :total(40 * 150ms) }, () => {
    for seed in 0..40 { _ = deal_within(1s, bend, seed) }
  }) succeeds
}

fn deal_within(time: Duration, bend: Bend, seed: Int) -> Sky {
  tasks.isolated(limits: tasks.Limits { cpu: :total(time) }, () => {
    var rng = random.stream(seed, bend)
    deal(bend, edit rng)
  })
}

test "a deal ends, since tries keep succeeding at every bend" {
  bend = each_bend()
  var rng = random.new(7), dealt = 0
  for _ in 0..15 {
    if try_dealing(bend, edit rng) is not none { dealt += 1 }
    if dealt == 5 { break }
  }

  expect dealt == 5
}

// This measures with floats and dot products, and shares no code with the rules.
fn misalignment(from: Bird, to: Bird) -> F64 {
  (dx, dy) = (F64(to.at.x - from.at.x), F64(to.at.y - from.at.y))
  length = dx.hypot(dy)
  if length == 0.0 or length > 112.0 { return 180.0 }
  errors = [from, to].map(bird => {
    radians = F64(bird.heading).to_radians()
    ((dx * radians.cos() + dy * radians.sin()) / length).clamp(-1.0, 1.0).acos().to_degrees()
  })

  max(errors[0], errors[1])
}

fn chains_from(birds: [Bird], chain: List<Int>, roughest: F64) -> List<List<Int>> {
  var found: List<List<Int>> = [chain]
  for next, bird in birds {
    if not chain.has(next) and misalignment(birds[chain[chain.size - 1]], bird) <= roughest {
      found.append(chains_from(birds, chain + [next], roughest))
    }
  }

  found
}

test "a plain search for smooth chains finds the bridge and nothing else of any length" {
  for sky in skies(each_bend(), 3) {
    var roughest = 0.0
    for i in 1..sky.span {
      roughest = max(roughest, misalignment(sky.birds[i - 1], sky.birds[i]))
    }

    expect roughest < F64(sky.bend) / 2.0 + 5.5
    for first in 0..sky.birds.size {
      for chain in chains_from(sky.birds, [first], roughest) {
        if chain.size < 4 { continue }
        expect chain == List.filled_by(chain.size, i => first + i) and chain.all(i => i < sky.span)
      }
    }
  }
}

// These measure a dealt sky afresh, since the claims take the rules' own measurements on trust.
fn apart(a: Bird, b: Bird) -> F64 { F64(a.at.x - b.at.x).hypot(F64(a.at.y - b.at.y)) }

fn average(figures: [F64]) -> F64 { math.sum(figures) / F64(figures.size) }

test "by the law of cosines, every turn is within 4 degrees of the bend" {
  for sky in skies(each_bend(), 5) {
    for i in 2..sky.span {
      (a, b, c) = (sky.birds[i - 2], sky.birds[i - 1], sky.birds[i])
      (before, after) = (apart(a, b), apart(b, c))
      cosine = (apart(a, c).powi(2) - before.powi(2) - after.powi(2)) / (2.0 * before * after)
      expect cosine.acos().to_degrees().is_near(F64(sky.bend), 4.0)
    }
  }
}

test "in each sky, the bridge's three averages are within 3% of the other birds'" {
  for sky in skies(each_bend(), 5) {
    // Each pair has the bridge's figures first.
    var nearest = [List<F64>(); 2], neighbors = [List<F64>(); 2], steps = [List<F64>(); 2]
    for i, bird in sky.birds {
      group = if i < sky.span { 0 } else { 1 }
      distances = sky.birds.map(other => apart(bird, other))
      nearest[group].push(distances.filter(distance => distance > 0.0).min() else 0.0)
      if 112 <= bird.at.x <= 1288 and 112 <= bird.at.y <= 728 {
        neighbors[group].push(F64(distances.count(distance => 0.0 < distance <= 112.0)))
      }

      for j in 0..i {
        if i < sky.span and j == i - 1 { steps[0].push(distances[j]) }
        if j >= sky.span and distances[j] <= 112.0 { steps[1].push(distances[j]) }
      }
    }

    for figures in [nearest, neighbors, steps] {
      expect (average(figures[0]) / average(figures[1])).is_near(1.0, 0.03)
    }
  }
}

// How many birds are within `radius` of a bird, on average. Birds near an edge are left out.
fn crowding(dealt: [Sky], radius: Int, of_bridge: Bool) -> F64 {
  var neighbors = 0, birds = 0
  for sky in dealt {
    for i, bird in sky.birds {
      if (i < sky.span) != of_bridge { continue }
      Point { x, y } = bird.at
      if min(min(x, river_width - x), min(y, river_length - y)) < radius { continue }
      neighbors += sky.birds.count(other => other.at.is_within(radius, bird.at)) - 1
      birds += 1
    }
  }

  F64(neighbors) / F64(birds)
}

test "the flock is no thicker or thinner around the bridge" {
  set_time_limit(120s)
  dealt = skies(each_bend(), 30)
  for radius in [100, 130, 180] {
    ratio = crowding(dealt, radius, true) / crowding(dealt, radius, false)
    expect ratio.is_near(1.0, 0.05)
  }
}

// The share of `items` that falls in each of `count` bins.
fn shares<T>(items: [T], count: Size, bin_of: fn(T) -> Int) -> List<F64> {
  List.filled_by(count, bin => F64(items.count(item => bin_of(item) == bin)) / F64(items.size))
}

test "dealt skies fill every part of the river alike, up to its edges and corners" {
  set_time_limit(120s)
  places = skies(each_bend(), 30).flat_map(sky => sky.birds.map(bird => bird.at))

  // These squares are 140 across, and hold two or three birds of each sky.
  squares = shares(places, 60, at => min(at.x / 140, 9) + 10 * min(at.y / 140, 5))
  for share in squares { expect (share * 60.0).is_near(1.0, 0.25) }
}

fn background(sky: Sky) -> List<Bird> { sky.birds[sky.span..].list() }

test "a dealt sky's other birds point every way, even once its rivals have been turned" {
  set_time_limit(120s)
  dealt = skies(each_bend(), 30)
  for share in shares(dealt.flat_map(background), 12, bird => bird.heading / 30) {
    expect (share * 12.0).is_near(1.0, 0.15)
  }

  for sky in dealt {
    expect shares(background(sky), 8, bird => bird.heading / 45).all(share => 0.03 < share < 0.25)
  }
}

// Headings could be even overall, and still be combed one way in each part of the sky.
test "the other birds are no more parallel to their neighbors than chance would have them" {
  set_time_limit(120s)
  var beside_bridge = List<Int>(), elsewhere = List<Int>()
  for sky in skies(each_bend(), 30) {
    for later in sky.span..sky.birds.size {
      bird = sky.birds[later]
      for earlier, other in sky.birds[..later] {
        if not bird.at.is_within(112, other.at) { continue }
        angle = (bird.heading - other.heading).floor_mod(360)
        if earlier < sky.span { beside_bridge.push(angle) } else { elsewhere.push(angle) }
      }
    }
  }

  // The first quarter is of birds that fly together, and the third of birds that fly apart.
  expect shares(elsewhere, 4, quarter_of).all(share => share.is_near(0.25, 0.03))

  // A bird that flies along with the bridge often makes a fork, and is turned. So there are fewer
  // of those, and at the sharpest bend only half as many.
  expect 0.1 < shares(beside_bridge, 4, quarter_of)[0] < 0.28
}

fn quarter_of(angle: Int) -> Int { (angle + 45) % 360 / 90 }
