import codec
import sha256 { sha256 }

import ./verdict

fn played(finds: [Bool]) -> Night {
  var night = Night(7)
  for is_found in finds {
    outcome: verdict.Outcome = if is_found { :found } else { :too_few_birds }
    night.record(Verdict { outcome, touched: 0, span: 0 }, [])
  }

  night
}

expect played([]).next_bend() == 20 and played([]).sharpest_found() is none

test "three misses end a night, wherever they fall" {
  night = played([true, false, true, true, false, false, true])
  expect night.attempts.map(attempt => attempt.bend) == [20, 30, 30, 40, 50, 50]
  expect night.is_over() and night.deal() is none
  expect night.sharpest_found() == 40
}

test "seven bridges end a night too" {
  expect played([true; 6]).next_bend() == 80
  expect played([true; 7]).is_over() and played([true; 7]).sharpest_found() == 80
}

test "a night's number fixes its skies, and a retry gets a new one" {
  expect played([]).deal() == Night(7).deal()
  expect played([]).deal() != Night(8).deal()
  expect played([]).deal() != played([false]).deal()
  expect played([false]).deal() != played([false, false]).deal()
}

// Every sky that night 7 can deal, with its bridge, in a few characters each.
fn fingerprints() -> List<Text> {
  var prints = List<Text>()
  for finds in 0..7 {
    for misses in 0..3 {
      night = played(List.filled(misses, false) + List.filled(finds, true))
      dealt = night.deal() else panic("the night is over")
      birds = dealt.birds.map(bird => "{bird.at.x},{bird.at.y},{bird.heading}").join(" ")
      prints.push(codec.hex(sha256("{dealt.span} {birds}".bytes)[..3]))
    }
  }

  prints
}

// If this fails, links that people have already shared now lead to other skies.
test "a link deals the skies that it always has" {
  expect fingerprints().chunks(3).map(retries => retries.join(" ")) == [
    "15277d c7ebd9 bc7515",
    "15d60f a21e97 0bd0bb",
    "535881 531874 c7de5c",
    "af0844 636f46 ecff09",
    "5b99cc 533481 ad14dc",
    "3749cb 6ee44a d024ca",
    "22989a eec820 f2d932",
  ]
}

test "the order of the finds and misses doesn't change the next sky" {
  expect played([true, false, true]).deal() == played([false, true, true]).deal()
}

// The most birds in a row whose headings are each within 10 degrees of the one before.
fn longest_band(headings: [Int]) -> Int {
  var band = 1, longest = 1
  for i in 1..headings.size {
    band = if (headings[i] - headings[i - 1] + 10).floor_mod(360) <= 20 { band + 1 } else { 1 }
    longest = max(longest, band)
  }

  longest
}

expect longest_band([0, 2, 359, 1, 80]) == 4 and longest_band([0, 2, 359, 1, 11]) == 5

test "no bridge of a perfect night has five parallel birds in a row" {
  var night = Night(each(11, 4, 6, 7))
  for _ in 0..7 {
    dealt = night.deal() else panic("the night is over")
    expect longest_band(dealt.birds[..dealt.span].map(bird => Int(bird.heading))) <= 4
    night.record(Verdict { outcome: :found, touched: 0, span: 0 }, [])
  }
}
