// A night is a run of skies that looks for the bend at which the eye stops joining the birds up.
// A bridge that's found makes the next one sharper, and one that's missed is tried on a new sky.
import random

import ./bridge { Bend }
import ./geometry { Point }
import ./series_number { SeriesNumber }
import ./sky { Sky }
import ./verdict { Verdict }

// There are seven bends, for the seventh night of the seventh month.
pub const bend_count = 7
pub const lantern_count = 3

pub data Attempt { bend: Bend, verdict: Verdict, path: List<Point> }

pub fn Attempt.is_found(self) -> Bool { @verdict.outcome == :found }

pub fn bend_at(level: Int) -> Bend {
  require 0 <= level < bend_count

  20 + 10 * level
}

pub type Night {
  pub readonly number: SeriesNumber,
  pub readonly attempts: List<Attempt> = [],
  pub readonly bridges_found: Int = 0,
  pub readonly lanterns: Int = lantern_count,
}
  claim @bridges_found == @attempts.count(attempt => attempt.is_found())
  claim @bridges_found <= bend_count and @lanterns >= 0
  // Each miss puts out one lantern.
  claim @lanterns == lantern_count - (@attempts.size - @bridges_found)
  // The sharpest find is ten degrees short of the next bend.
  claim every attempt in @attempts {
    if attempt.is_found() { attempt.bend <= 10 + 10 * @bridges_found }
  }
  claim @bridges_found == 0 or any attempt in @attempts {
    attempt.is_found() and attempt.bend == 10 + 10 * @bridges_found
  }

pub fn Night.new(number: SeriesNumber) -> Night {
  claim result.number == number and result.attempts.is_empty()

  Night { number }
}

// The bend of the sky that's to be played, or none once the night is over.
pub fn Night.next_bend(self) -> Bend? {
  claim (result is none) == (@lanterns == 0 or @bridges_found == bend_count)

  // A night begins at 20 degrees, and ends at its third miss or its seventh find.
  spec finds = @attempts.count(attempt => attempt.verdict.outcome == :found)
  claim (result is none) == (@attempts.size - finds == 3 or finds == 7)
  claim if result is some(bend) { bend == 20 + 10 * finds }

  if @lanterns == 0 or @bridges_found == bend_count { none } else { bend_at(@bridges_found) }
}

pub fn Night.is_over(self) -> Bool { @next_bend() is none }

pub fn Night.sharpest_found(self) -> Bend? {
  // The dawn credits no bend that wasn't found, and overlooks none that was.
  spec found = @attempts.filter(attempt => attempt.is_found())
  claim (result is none) == found.is_empty()
  claim if result is some(bend) {
    found.any(attempt => attempt.bend == bend) and found.all(attempt => attempt.bend <= bend)
  }

  if @bridges_found == 0 { none } else { bend_at(@bridges_found - 1) }
}

pub fn Night.deal(self) -> Sky? {
  claim result?.bend == @next_bend()

  // A sky depends only on the level and the misses so far, so a retry is never the same sky.
  var rng = random.stream(@number, @bridges_found * lantern_count + lantern_count - @lanterns)
  sky.deal(try @next_bend(), edit rng)
}

pub fn Night.record(edit self, verdict: Verdict, path: List<Point>) {
  claim if old @is_over() { identical(self, old self) }
  claim if old @next_bend() is some(bend) {
    @attempts == old @attempts + [Attempt { bend, verdict, path }]
  }

  // The next sky is ten degrees sharper after a find, and no sharper after a miss.
  claim if (old @next_bend(), @next_bend()) is (some(last), some(next)) {
    next == if verdict.outcome == :found { last + 10 } else { last }
  }

  attempt = Attempt { bend: @next_bend() else return, verdict, path }
  if attempt.is_found() { @bridges_found += 1 } else { @lanterns -= 1 }
  @attempts.push(attempt)
}
