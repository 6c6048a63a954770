// The readings of finished vigils. A stored history that breaks any rule here can't be read, and so
// counts as empty.
import json { Json }
import time { Date }

import ./night { NightNumber }
import ./round { Pace }
import ./vigil { Reading, Vigil }

const most_per_pace = 10

pub data Entry { number: NightNumber, pace: Pace, reading: Reading, date: Date }
  where reading.is_possible()

// The oldest entry comes first.
pub type History { entries: List<Entry> = [] }
  claim every pace in Pace.all { @entries.count(entry => entry.pace == pace) <= most_per_pace }
  // No vigil is kept twice, even at two paces.
  // allow(slow-guard): the claim above leaves at most thirty entries.
  claim every later in 0..@entries.size {
    every earlier in 0..later { @entries[earlier].number != @entries[later].number }
  }

pub Entry is Json
pub History is Json

pub fn History.new() -> History { History {} }

pub fn History.at(self, pace: Pace) -> List<Entry> { @entries.filter(entry => entry.pace == pace) }

// Returns whether the vigil was kept.
pub fn History.keep(edit self, vigil: Vigil, pace: Pace, date: Date) -> Bool {
  // Only a finished vigil is kept, and not if its skies have been seen at any pace.
  claim result
    == (vigil.finds.size == 16 and old @entries.all(entry => entry.number != vigil.number))
  claim if not result { identical(self, old self) }

  // It comes last, with its own reading, after the latest nine at its pace.
  claim if result and vigil.reading() is some(reading) {
    earlier = old @at(pace)
    @at(pace)
      == earlier[max(earlier.size - 9, 0)..] + [Entry { number: vigil.number, pace, reading, date }]
  }

  claim every other: Pace { other == pace or @at(other) == old @at(other) }

  reading = vigil.reading() else return false
  if @entries.any(entry => entry.number == vigil.number) { return false }
  if @at(pace).size == most_per_pace
      and @entries.find_where(entry => entry.pace == pace) is some(oldest) {
    spec (front, gone, back) = (@entries[..oldest], @entries[oldest], @entries[oldest + 1..])
    prove @entries == front + [gone] + back and front.filter(entry => entry.pace == pace) == []
    _ = @entries.remove(oldest)
    prove @entries == front + back
    prove @at(pace) == (old @at(pace))[1..]
    prove every other: Pace { other == pace or @at(other) == old @at(other) }
  }

  @entries.push(Entry { number: vigil.number, pace, reading, date })
  true
}
