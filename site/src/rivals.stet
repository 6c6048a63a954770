// Finds chains that are as smooth as the bridge, and turns background birds to break them. In this
// file the first `span` birds are the bridge, in order, and the rest are the background.
import random { Rng }

import ./bridge { Bend, leads_to }
import ./flock { Bird }

// A flock usually needs fewer than fifty turns.
const most_turns = 400

// The positions of four birds in the list. Shorter chains are left alone, as false leads.
pub type Four = (Int, Int, Int, Int)

// Four birds are a rival if they line up and aren't simply a stretch of the bridge. That includes a
// fork, which follows the bridge and then leaves it. Any longer rival has such a four in it.
pub spec fn is_rival(birds: [Bird], span: Int, bend: Bend, a: Int, b: Int, c: Int, d: Int) -> Bool {
  0 <= a < birds.size
    and 0 <= b < birds.size
    and 0 <= c < birds.size
    and 0 <= d < birds.size
    and leads_to(birds[a], birds[b], bend)
    and leads_to(birds[b], birds[c], bend)
    and leads_to(birds[c], birds[d], bend)
    and not (b == a + 1 and c == a + 2 and d == a + 3 and d < span)
}

pub spec fn has_no_rival(birds: [Bird], span: Int, bend: Bend) -> Bool {
  every a: Int, b: Int, c: Int, d: Int { not is_rival(birds, span, bend, a, b, c, d) }
}

pub fn find_rival(birds: [Bird], span: Size, bend: Bend) -> Four? {
  claim if result is some((a, b, c, d)) { is_rival(birds, span, bend, a, b, c, d) }
  claim if result is none { has_no_rival(birds, span, bend) }

  for a in 0..birds.size {
    invariant every p in 0..a {
      every q: Int, r: Int, s: Int { not is_rival(birds, span, bend, p, q, r, s) }
    }

    for b in 0..birds.size {
      invariant every q in 0..b {
        every r: Int, s: Int { not is_rival(birds, span, bend, a, q, r, s) }
      }

      if not leads_to(birds[a], birds[b], bend) { continue }
      for c in 0..birds.size {
        invariant every r in 0..c {
          every s: Int { not is_rival(birds, span, bend, a, b, r, s) }
        }

        if not leads_to(birds[b], birds[c], bend) { continue }
        for d in 0..birds.size {
          invariant every s in 0..d { not is_rival(birds, span, bend, a, b, c, s) }

          if not leads_to(birds[c], birds[d], bend) { continue }
          is_stretch_of_bridge = b == a + 1 and c == b + 1 and d == c + 1 and d < span
          if not is_stretch_of_bridge { return (a, b, c, d) }
        }
      }
    }
  }

  none
}

// Turns one background bird of each rival that it finds. Returns false if a rival is left, as when
// the bridge curls so tightly that its own birds make a short cut.
pub fn turn_rivals(edit birds: List<Bird>, span: Size, bend: Bend, edit rng: Rng) -> Bool {
  claim if result { has_no_rival(birds, span, bend) }

  // No bird comes, goes or moves, and no bird of the bridge is turned.
  claim birds.size == old birds.size
  claim every i, bird in old birds { birds[i].at == bird.at and (i >= span or birds[i] == bird) }

  for _ in 0..most_turns {
    (a, b, c, d) = find_rival(birds, span, bend) else return true
    turned = [b, c, a, d].first_where(i => i >= span) else return false
    birds[turned].heading = rng.below(360)
  }

  false
}
