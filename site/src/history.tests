import random

import ./helpers/runs { vigil_after }

fn day(number: Int) -> Date { Date.of(2027, 1, number) else panic("it's a day in January") }

fn all_missed(number: SeriesNumber) -> Vigil { vigil_after("M".repeat(16), number: number) }

fn numbers_at(history: History, look: Look) -> List<Int> {
  history.at(look).map(entry => Int(entry.number))
}

test "each look has its own latest ten, oldest first" {
  var history = History()
  for number in 1..=11 { expect history.keep(all_missed(number), :look, day(number)) }
  expect history.keep(vigil_after("F".repeat(16), number: 12), :glance, day(12))
  expect numbers_at(history, :look) == [2, 3, 4, 5, 6, 7, 8, 9, 10, 11]
  reading = Reading { degrees: 80, wording: :or_beyond }
  expect history.at(:glance) == [Entry { number: 12, look: :glance, reading, date: day(12) }]
  expect history.at(:gaze) == []
  expect json.try_decode<History>(json.encode(history)) == history
}

test "a vigil isn't kept if it's unfinished, or its number is in any look's history" {
  var history = History()
  expect history.keep(all_missed(7), :look, day(1))
  before = copy history
  expect not history.keep(vigil_after("M".repeat(15), number: 8), :look, day(2))
  expect not history.keep(vigil_after("F".repeat(16), number: 7), each(Look.all), day(2))
  expect history == before
}

// Few numbers and a favorite look make repeats and full histories common.
test "a history keeps what a plain model does, whatever the order of the dates" (seed: u16) {
  var rng = random.new(seed), history = History(), model = [List<Int>(); 3]
  for _ in 0..60 {
    (number, which) = (rng.below(40), min(rng.below(5), 2))
    is_new = not model.any(numbers => numbers.has(number))
    expect history.keep(all_missed(number), Look.all[which], day(1 + rng.below(31))) == is_new
    if is_new { model[which].push(number) }
    if model[which].size > 10 { _ = model[which].remove(0) }
    expect Look.all.map(look => numbers_at(history, look)) == model
  }
}

fn stored(
  number: Int,
  degrees: Int = 54,
  wording: Str = "about",
  date: Str = "2027-01-09",
) -> Text {
  reading = "\{\"degrees\":{degrees},\"wording\":\"{wording}\"}"
  "\{\"number\":{number},\"pace\":\"look\",\"reading\":{reading},\"date\":\"{date}\"}"
}

fn can_read(entries: [Text]) -> Bool {
  json.try_decode<History>("\{\"entries\":[{entries.join(",")}]}") is not none
}

expect can_read(List.filled_by(10, i => stored(i)))
  and not can_read(List.filled_by(11, i => stored(i)))

expect not can_read([stored(1), stored(1)]) and not can_read([stored(1_000_000)])

expect not can_read([stored(1), stored(2, degrees: 9999)])
  and not can_read([stored(1, degrees: 19)])

expect not can_read([stored(1, wording: "or_more")])
  and not can_read([stored(1, date: "2027-02-30")])

expect can_read([stored(1, degrees: 20, wording: "or_less")])
expect not can_read([stored(1, degrees: 20, wording: "or_beyond")])
