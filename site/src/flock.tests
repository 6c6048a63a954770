import random

fn bird_at(x: Int, y: Int) -> Bird { Bird { at: Point { x, y }, heading: 0 } }

fn scattered(seed: Int) -> List<Bird> {
  var rng = random.new(seed), birds = List<Bird>()
  scatter_around(edit birds, edit rng)
  birds
}

expect is_spread_out([bird_at(0, 0), bird_at(71, 0)])
expect not is_spread_out([bird_at(0, 0), bird_at(500, 0), bird_at(70, 0)])
expect not is_spread_out([bird_at(-1, 0)])

test "the flock has no hole that another bird could sit comfortably in" {
  birds = scattered(each(0..5))
  for x in gap..=river_width - gap by 10 {
    for y in gap..=river_length - gap by 10 {
      expect birds.any(bird => bird.at.is_within(90, Point { x, y }))
    }
  }
}

test "the birds point every way" {
  var birds = List<Bird>()
  for seed in 0..10 { birds.append(scattered(seed)) }
  for eighth in 0..8 {
    share = F64(birds.count(bird => bird.heading / 45 == eighth)) / F64(birds.size)
    expect share.is_near(0.125, 0.03)
  }
}
