import ./helpers/runs { every_night_sky, night_after, night_sky_after }
import ./helpers/skies { fingerprint }

expect night_after("").next_bend() == 20 and night_after("").sharpest_found() is none

test "three misses end a night, wherever they fall" {
  night = night_after("FMFFMMF")
  expect night.attempts.map(attempt => attempt.bend) == [20, 30, 30, 40, 50, 50]
  expect night.is_over() and night.deal() is none
  expect night.sharpest_found() == 40
}

test "seven bridges end a night too" {
  expect night_after("FFFFFF").next_bend() == 80
  expect night_after("FFFFFFF").is_over() and night_after("FFFFFFF").sharpest_found() == 80
}

test "a night's number fixes its skies, and a retry gets a new one" {
  expect night_after("").deal() == Night(7).deal()
  expect night_after("").deal() != Night(8).deal()
  expect night_after("").deal() != night_after("M").deal()
  expect night_after("M").deal() != night_after("MM").deal()
}

// If this fails, links that people have already shared now lead to other skies.
test "a link deals the skies that it always has" {
  expect every_night_sky().map(fingerprint).chunks(3).map(retries => retries.join(" ")) == [
    "15277d c7ebd9 bc7515",
    "15d60f a21e97 0bd0bb",
    "535881 531874 c7de5c",
    "af0844 636f46 ecff09",
    "5b99cc 533481 ad14dc",
    "3749cb 6ee44a d024ca",
    "22989a eec820 f2d932",
  ]
}

test "the order of the finds and misses doesn't change the next sky" {
  expect night_after("FMF").deal() == night_after("MFF").deal()
}

// The most birds in a row whose headings are each within 10 degrees of the one before.
fn longest_band(headings: [Int]) -> Int {
  var band = 1, longest = 1
  for i in 1..headings.size {
    band = if (headings[i] - headings[i - 1] + 10).floor_mod(360) <= 20 { band + 1 } else { 1 }
    longest = max(longest, band)
  }

  longest
}

expect longest_band([0, 2, 359, 1, 80]) == 4 and longest_band([0, 2, 359, 1, 11]) == 5

test "no bridge of a perfect night has five parallel birds in a row" {
  number = each(11, 4, 6, 7)
  for finds in 0..7 {
    dealt = night_sky_after("F".repeat(finds), number: number)
    expect longest_band(dealt.birds[..dealt.span].map(bird => Int(bird.heading))) <= 4
  }
}
