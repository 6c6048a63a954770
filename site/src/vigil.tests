import codec
import sha256 { sha256 }

import ./night { Night }
import ./verdict { Verdict }

// F is a find, and M is a miss.
fn played(verdicts: Str, number: SeriesNumber = 7) -> Vigil {
  var vigil = Vigil(number)
  for letter in verdicts.bytes { vigil.record(letter == 'F') }
  vigil
}

fn words_after(verdicts: Str) -> Text? { played(verdicts).reading()?.words() }

test "a vigil closes in from both sides, and a half rounds up" {
  expect played("FFFMMFMFFMMFMFMF").bends()
    == [30, 40, 50, 60, 55, 50, 55, 50, 55, 60, 55, 50, 55, 50, 55, 50]
  expect words_after("FFFMMFMFFMMFMFMF") == "about 54°"
  expect words_after("FFFMMFMFFMMFMFMM") == "about 53°"
}

test "finds stop at 80 degrees, and the seventh verdict is the first that the wording goes by" {
  expect played("F".repeat(16)).bends() == [30, 40, 50, 60, 70] + List.filled(11, 80)
  expect words_after("F".repeat(16)) == "80° or beyond"
  expect played("FFFFFFMFFFFFFFFF").bends()[6..9] == [80, 75, 80]
  expect words_after("FFFFFFMFFFFFFFFF") == "about 80°"
  expect words_after("FFFFFMFFFFFFFFFF") == "80° or beyond"
}

test "misses stop at 20 degrees, and don't end a vigil" {
  expect played("M".repeat(16)).bends() == [30, 25] + List.filled(14, 20)
  expect words_after("M".repeat(16)) == "20° or less"
  bends = played("MMMMMMFFFFFFFFFF").bends()
  expect bends[6] == 20 and bends[15] == 65
  expect words_after("MMMMMMFFFFFFFFFF") == "48° or beyond"
}

test "there's no reading until the sixteenth verdict, and no sky after it" {
  expect played("F".repeat(each(0..16))).reading() is none
  expect played("F".repeat(16)).deal() is none and played("F".repeat(17)) == played("F".repeat(16))
}

// The bits of `run` say which of the sixteen skies were found.
fn vigil_of(run: Int) -> Vigil {
  Vigil { number: 7, finds: List.filled_by(16, i => (run >> i) & 1 == 1) }
}

// This follows README.md's words, and shares no code with the rules.
fn modeled_words(finds: [Bool]) -> Text {
  var bends: List<Int> = [30], has_missed = false
  for i, is_found in finds {
    if not is_found { has_missed = true }
    change = if not is_found { -5 } else if has_missed { 5 } else { 10 }
    bends.push(min(80, max(20, bends[i] + change)))
  }

  mean = (F64(bends[7..17].sum()) / 10.0 + 0.5).floor().to_fixed(0)
  match finds[6..16].count(is_found => is_found) {
    10 => "{mean}° or beyond"
    0 => "{mean}° or less"
    else => "about {mean}°"
  }
}

test "every possible vigil reads as a plain model says, and no lower for one more find" {
  set_time_limit(5m)
  readings = List.filled_by(1 << 16, run => vigil_of(run).reading() else panic("it's over"))
  for run, reading in readings {
    expect reading.words() == modeled_words(vigil_of(run).finds)
    expect every i in 0..16 { readings[run | (1 << i)].degrees >= reading.degrees }
  }
}

test "a reading counts as possible just when some vigil gives it" {
  set_time_limit(5m)
  given = Set.of(List.filled_by(1 << 16, run => vigil_of(run).reading()))
  expect every degrees in 20..=80 {
    every wording in Wording.all {
      reading = Reading { degrees, wording }
      reading.is_possible() == given.has(reading)
    }
  }
}

// Every sky of a vigil, in a few characters each.
fn fingerprints(verdicts: Str, number: SeriesNumber = 7) -> List<Text> {
  List.filled_by(verdicts.size, i => fingerprint(played(verdicts[..i], number: number).deal()))
}

fn fingerprint(dealt: Sky?) -> Text {
  Sky { birds, span, .. } = dealt else panic("there's no sky left")
  places = birds.map(bird => "{bird.at.x},{bird.at.y},{bird.heading}").join(" ")
  codec.hex(sha256("{span} {places}".bytes)[..3])
}

test "no sky comes twice in a vigil, or from the night of the same number" {
  set_time_limit(120s)
  var prints = fingerprints(each("F".repeat(16), "M".repeat(16), "FMFMFMFMFMFMFMFM"))
  for finds in 0..7 {
    for misses in 0..3 {
      var night = Night(7)
      for is_found in List.filled(misses, false) + List.filled(finds, true) {
        night.record(
          Verdict { outcome: if is_found { :found } else { :wandered }, touched: 0, span: 0 },
          [],
        )
      }

      prints.push(fingerprint(night.deal()))
    }
  }

  expect Set.of(prints).size == 16 + 21
}

expect fingerprints("F", number: 8) != fingerprints("F")

// If this fails, links that people have already shared now lead to other skies. This vigil has
// every bend.
test "a vigil's link deals the skies that it always has" {
  set_time_limit(120s)
  expect fingerprints("MMFFFFFFFFFFFFMF").chunks(8).map(half => half.join(" ")) == [
    "3df2b5 b4f4f6 4fe77b 12395e 5b3ac2 3c7c0f 8b3e5d 78c936",
    "b5abe7 3ef0d0 9a72ab fdc903 965f3a 6d15f9 e77c58 b1b573",
  ]
}
