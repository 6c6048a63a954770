// A sky is a flock with one bridge hidden in it. Its type holds every sky to the rules.
import random { Rng }

import ./bridge { Bend, is_bridge, leads_to }
import ./flock { Bird, has_no_hole, is_spread_out }
import ./geometry { Point, angle_between }
import ./rivals { has_no_rival }
import ./spacing { blends_in }
import ./walk

// How many flocks are scattered around one bridge, before giving up on it.
const most_flocks = 12

// The first `span` birds are the bridge, from its tail to its head.
pub type Sky { pub readonly birds: List<Bird>, pub readonly span: Size, pub readonly bend: Bend }
  claim @span <= @birds.size and is_bridge(@birds[..@span], @bend)
  claim is_spread_out(@birds)
  claim has_no_hole(@birds)
  claim blends_in(@birds, @span)
  claim has_no_rival(@birds, @span, @bend)

// Deals skies until one keeps every rule.
pub fn deal(bend: Bend, edit rng: Rng) -> Sky {
  claim result.bend == bend

  loop {
    if try_dealing(bend, edit rng) is some(sky) { return sky }
  }
}

fn try_dealing(bend: Bend, edit rng: Rng) -> Sky? {
  claim if result is some(sky) { sky.bend == bend }

  proposed = walk.propose(bend, edit rng)
  span = proposed.size

  // Scattering is the slow part, so don't begin it for a bridge that has a short cut of its own.
  if rivals.find_rival(proposed, span, bend) is not none { return none }
  for _ in 0..most_flocks {
    var birds = copy proposed
    flock.scatter_around(edit birds, edit rng)

    // Turning is slow too, and moves no bird, so skip it for a flock that's spaced wrongly.
    if not blends_in(birds, span) { continue }
    if rivals.turn_rivals(edit birds, span, bend, edit rng) and blends_in(birds, span) {
      return Sky { birds, span, bend }
    }
  }

  none
}

// Where the birds of the bridge are, in order.
pub fn Sky.path(self) -> List<Point> {
  claim result.size == @span and every i, at in result { at == @birds[i].at }

  @birds[..@span].map(bird => bird.at)
}

// The bridge is one unbroken list with no repeats.
pub proof fn bridge_is_unbroken(sky: Sky) {
  claim every i in 1..sky.span { leads_to(sky.birds[i - 1], sky.birds[i], sky.bend) }
  claim every later in 0..sky.span {
    every earlier in 0..later { sky.birds[earlier].at != sky.birds[later].at }
  }
}

// The bridge runs from bank to bank, and each turn is within 4 degrees of the bend. The numbers are
// written out, so that loosening the deal's own checks breaks this.
pub proof fn bridge_has_its_shape(sky: Sky) {
  spec (first, last) = (sky.birds[0].at.x, sky.birds[sky.span - 1].at.x)
  claim (first <= 70 and last >= 1330) or (last <= 70 and first >= 1330)
  claim every i in 2..sky.span {
    (a, b, c) = (sky.birds[i - 2].at, sky.birds[i - 1].at, sky.birds[i].at)
    sky.bend - 4 <= angle_between(a.direction_to(b), b.direction_to(c)) <= sky.bend + 4
  }
}

// No five birds of the bridge fly side by side, each within 10 degrees of the one before.
pub proof fn bridge_has_no_band(sky: Sky, first: Int) {
  require 0 <= first and first + 5 <= sky.span

  claim any i in first + 1..first + 5 {
    10 < (sky.birds[i].heading - sky.birds[i - 1].heading).abs() < 350
  }

  prove not bridge.ends_in_band(sky.birds[..sky.span][..first + 5], 5)
}

// A magpie reaches 35 from its middle, so no two overlap, however they're turned.
pub proof fn birds_keep_apart(sky: Sky, i: Int, j: Int) {
  require 0 <= i < j < sky.birds.size

  spec (dx, dy) = (sky.birds[i].at.x - sky.birds[j].at.x, sky.birds[i].at.y - sky.birds[j].at.y)
  claim dx * dx + dy * dy > 70 * 70
}

// A player is never wrong for following a real chain. Whichever birds they pick, if four or more
// line up as smoothly as the bridge does, then they're the bridge's own, in its own order.
pub proof fn only_the_bridge_lines_up(sky: Sky, picked: [Int]) {
  require picked.size >= 4 and every i in picked { 0 <= i < sky.birds.size }
  require every i in 1..picked.size {
    leads_to(sky.birds[picked[i - 1]], sky.birds[picked[i]], sky.bend)
  }

  claim every i in 1..picked.size { picked[i] == picked[i - 1] + 1 and picked[i] < sky.span }

  // Each link is part of some four in a row, and no four is a rival.
  prove every i in 1..picked.size { picked[i] == picked[i - 1] + 1 and picked[i] < sky.span } by {
    first = min(i - 1, picked.size - 4)
    (a, b, c, d) = (picked[first], picked[first + 1], picked[first + 2], picked[first + 3])
    prove not rivals.is_rival(sky.birds, sky.span, sky.bend, a, b, c, d)
  }
}
