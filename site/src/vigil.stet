// A vigil is a longer run of skies, which closes in from both sides on the bend at which the eye
// stops. A find makes the next bridge sharper, and a miss makes it gentler.
import json { Json }
import random

import ./bridge { Bend }
import ./series_number { SeriesNumber }
import ./sky { Sky }

pub const sky_count = 16

// The first skies only find the neighborhood, so the reading goes by this many at the end.
const skies_read = 10

// An eye that never turned back may stop somewhere past the reading. The lowest comes first.
pub type Wording = or_less | about | or_beyond

pub data Reading { degrees: Bend, wording: Wording }

pub Wording is Json
pub Reading is Json

pub fn Reading.words(self) -> Text {
  match @wording {
    :or_less => "{@degrees}° or less"
    :about => "about {@degrees}°"
    :or_beyond => "{@degrees}° or beyond"
  }
}

// Whether any vigil has this reading. The last ten skies begin at one of the thirteen bends, from
// 20 to 80, and each list holds the means that ten misses, or ten finds, lead to from those. From
// 60, say, ten misses lead to 55, 50 and so on down to 20, where they stay, and the mean is 34. A
// mixed ten has a find, which leads to at least 25. vigil.tests checks all this against every
// vigil.
pub fn Reading.is_possible(self) -> Bool {
  match @wording {
    :or_less => @degrees is 20..=23 | 25 | 28 | 31 | 34 | 38 | 43 | 48 | 53
    :about => @degrees > 20
    :or_beyond => @degrees is 48 | 53 | 58 | 62 | 66 | 70 | 73 | 75 | 77 | 79 | 80
  }
}

// `finds` says of each sky so far whether its bridge was found.
pub type Vigil { pub readonly number: SeriesNumber, pub readonly finds: List<Bool> }
  claim @finds.size <= sky_count

pub Vigil is Json

pub fn Vigil.new(number: SeriesNumber) -> Vigil {
  claim result.number == number and result.finds.is_empty()

  Vigil { number, finds: [] }
}

fn bend_after(finds: [Bool]) -> Bend {
  is_found = finds.last() else return 30
  earlier = finds[..finds.size - 1]
  step = if not is_found { -5 } else if earlier.has(false) { 5 } else { 10 }
  (bend_after(earlier) + step).clamp(20, 80)
}

// The bend of each sky that's been played.
pub fn Vigil.bends(self) -> List<Bend> { List.filled_by(@finds.size, i => bend_after(@finds[..i])) }

// The bend of the sky that's to be played, or none once the vigil is over.
pub fn Vigil.next_bend(self) -> Bend? {
  claim (result is none) == (@finds.size == 16)
  claim if @finds.is_empty() { result == 30 }

  if @finds.size == sky_count { none } else { bend_after(@finds) }
}

pub fn Vigil.is_over(self) -> Bool { @next_bend() is none }

// Whether this is `earlier`, with any number of further verdicts.
pub fn Vigil.continues(self, earlier: Vigil) -> Bool {
  claim result
    == (@number == earlier.number
      and @finds.size >= earlier.finds.size
      and every i, is_found in earlier.finds { @finds[i] == is_found })

  @number == earlier.number
    and @finds.size >= earlier.finds.size
    and @finds[..earlier.finds.size] == earlier.finds
}

pub fn Vigil.deal(self) -> Sky? {
  claim result?.bend == @next_bend()

  deal_sky(@number, @finds.size + 1, try @next_bend())
}

// Each place and bend has a stream of its own, past the 21 that the night of this number uses.
fn deal_sky(number: SeriesNumber, place: Int, bend: Bend) -> Sky {
  var rng = random.stream(number, 100 * place + bend)
  sky.deal(bend, edit rng)
}

pub fn Vigil.record(edit self, is_found: Bool) {
  claim @number == old @number
  claim @finds == if old @is_over() { old @finds } else { old @finds + [is_found] }

  // A find adds 10 degrees until the first miss, and 5 after it. A miss takes off 5.
  claim if (old @next_bend(), @next_bend()) is (some(last), some(next)) {
    if not is_found {
      next == max(last - 5, 20)
    } else {
      next == min(last + (if @finds.all(found => found) { 10 } else { 5 }), 80)
    }
  }

  if not @is_over() { @finds.push(is_found) }
}

// There's none until the vigil is over.
pub fn Vigil.reading(self) -> Reading? {
  claim (result is none) == (@finds.size < 16)

  // It's the mean of the bends that follow verdicts 7 to 16, to the nearest degree, with halves up.
  claim if result is some(reading) {
    total = range_list(7, 17).sum(verdicts => bend_after(@finds[..verdicts]))
    10 * reading.degrees - 5 <= total < 10 * reading.degrees + 5
  }

  claim if result is some(reading) {
    (reading.wording == :or_beyond) == (every i in 6..16 { @finds[i] })
      and (reading.wording == :or_less) == (every i in 6..16 { not @finds[i] })
  }

  if not @is_over() { return none }

  // Each of the last verdicts counts by the bend that it leads to, even the sixteenth.
  first = sky_count - skies_read
  var total = 0
  for i in first..sky_count { total += bend_after(@finds[..i + 1]) }
  last = @finds[first..]
  Reading {
    degrees: (total + skies_read / 2) / skies_read,
    wording: if not last.has(false) {
      :or_beyond
    } else if last.has(true) {
      :about
    } else {
      :or_less
    },
  }
}

// Turning any misses into finds never lowers the reading, or its wording.
pub proof fn a_find_never_lowers_the_reading(worse: Vigil, better: Vigil) {
  require worse.finds.size == 16 and better.finds.size == 16
  require every i in 0..16 { better.finds[i] or not worse.finds[i] }

  claim (worse.reading(), better.reading()) is (some(low), some(high))
    and low.degrees <= high.degrees
    and Int(low.wording) <= Int(high.wording)

  // No sky is any gentler, so neither is the mean of ten of them.
  prove every n in 0..=16 {
    bend_after(worse.finds[..n]) <= bend_after(better.finds[..n])
  } by {
    a_find_never_lowers_the_bend(worse.finds[..n], better.finds[..n])
  }
}

// The worse run can only take the long step while the better one has no miss either.
proof fn a_find_never_lowers_the_bend(worse: [Bool], better: [Bool]) {
  require worse.size == better.size and every i in 0..worse.size { better[i] or not worse[i] }

  claim bend_after(worse) <= bend_after(better)

  if worse.size > 0 {
    a_find_never_lowers_the_bend(worse[..worse.size - 1], better[..better.size - 1])
  }
}
