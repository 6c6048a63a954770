// Skies to test on, which belong to no night or vigil, and a way to tell skies apart.
import codec
import random
import sha256 { sha256 }

import ../bridge { Bend }
import ../sky { Sky, deal }

// Runs a test at each of the thirteen bends that a night or a vigil can deal.
pub fn each_bend() -> Bend { 20 + 5 * each(0..13) }

// A bend always gives the same skies, in the same order.
pub fn skies(bend: Bend, count: Size) -> List<Sky> {
  var rng = random.new(bend), dealt = List<Sky>()
  for _ in 0..count { dealt.push(deal(bend, edit rng)) }
  dealt
}

// A sky, with its bridge, in a few characters.
pub fn fingerprint(dealt: Sky) -> Text {
  birds = dealt.birds.map(bird => "{bird.at.x},{bird.at.y},{bird.heading}").join(" ")
  codec.hex(sha256("{dealt.span} {birds}".bytes)[..3])
}
