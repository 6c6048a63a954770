// The readings of finished vigils. A stored history that breaks any rule here can't be read, and so
// counts as empty.
import json { Json }
import time { Date }

import ./look { Look }
import ./series_number { SeriesNumber }
import ./vigil { Reading, Vigil }

const most_per_look = 10

pub data Entry { number: SeriesNumber, look: Look, reading: Reading, date: Date }
  where reading.is_possible()

// The oldest entry comes first.
pub type History { entries: List<Entry> = [] }
  claim every look in Look.all { @entries.count(entry => entry.look == look) <= most_per_look }
  // No vigil is kept twice, even at two looks.
  // allow(slow-guard): the claim above leaves at most thirty entries.
  claim every later in 0..@entries.size {
    every earlier in 0..later { @entries[earlier].number != @entries[later].number }
  }

pub Entry is Json { look as "pace" }
pub History is Json

pub fn History.new() -> History { History {} }

pub fn History.at(self, look: Look) -> List<Entry> { @entries.filter(entry => entry.look == look) }

// Returns whether the vigil was kept.
pub fn History.keep(edit self, vigil: Vigil, look: Look, date: Date) -> Bool {
  // Only a finished vigil is kept, and not if its skies have been seen at any look.
  claim result
    == (vigil.finds.size == 16 and old @entries.all(entry => entry.number != vigil.number))
  claim if not result { identical(self, old self) }

  // It comes last, with its own reading, after the latest nine at its look.
  claim if result and vigil.reading() is some(reading) {
    earlier = old @at(look)
    @at(look)
      == earlier[max(earlier.size - 9, 0)..] + [Entry { number: vigil.number, look, reading, date }]
  }

  claim every other: Look { other == look or @at(other) == old @at(other) }

  reading = vigil.reading() else return false
  if @entries.any(entry => entry.number == vigil.number) { return false }
  if @at(look).size == most_per_look
      and @entries.find_where(entry => entry.look == look) is some(oldest) {
    spec (front, gone, back) = (@entries[..oldest], @entries[oldest], @entries[oldest + 1..])
    prove @entries == front + [gone] + back and front.filter(entry => entry.look == look) == []
    _ = @entries.remove(oldest)
    prove @entries == front + back
    prove @at(look) == (old @at(look))[1..]
    prove every other: Look { other == look or @at(other) == old @at(other) }
  }

  @entries.push(Entry { number: vigil.number, look, reading, date })
  true
}
