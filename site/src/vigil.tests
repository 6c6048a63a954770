import ./helpers/runs { every_night_sky, vigil_after, vigil_skies, vigil_sky_after }
import ./helpers/skies { fingerprint }

fn words_after(verdicts: Str) -> Text? { vigil_after(verdicts).reading()?.words() }

test "a vigil closes in from both sides, and a half rounds up" {
  expect vigil_after("FFFMMFMFFMMFMFMF").bends()
    == [30, 40, 50, 60, 55, 50, 55, 50, 55, 60, 55, 50, 55, 50, 55, 50]
  expect words_after("FFFMMFMFFMMFMFMF") == "about 54°"
  expect words_after("FFFMMFMFFMMFMFMM") == "about 53°"
}

test "finds stop at 80 degrees, and the seventh verdict is the first that the wording goes by" {
  expect vigil_after("F".repeat(16)).bends() == [30, 40, 50, 60, 70] + List.filled(11, 80)
  expect words_after("F".repeat(16)) == "80° or beyond"
  expect vigil_after("FFFFFFMFFFFFFFFF").bends()[6..9] == [80, 75, 80]
  expect words_after("FFFFFFMFFFFFFFFF") == "about 80°"
  expect words_after("FFFFFMFFFFFFFFFF") == "80° or beyond"
}

test "misses stop at 20 degrees, and don't end a vigil" {
  expect vigil_after("M".repeat(16)).bends() == [30, 25] + List.filled(14, 20)
  expect words_after("M".repeat(16)) == "20° or less"
  bends = vigil_after("MMMMMMFFFFFFFFFF").bends()
  expect bends[6] == 20 and bends[15] == 65
  expect words_after("MMMMMMFFFFFFFFFF") == "48° or beyond"
}

test "there's no reading until the sixteenth verdict, and no sky after it" {
  expect vigil_after("F".repeat(each(0..16))).reading() is none
  expect vigil_after("F".repeat(16)).deal() is none
    and vigil_after("F".repeat(17)) == vigil_after("F".repeat(16))
}

// `bits` says which of the sixteen skies were found.
fn vigil_of(bits: Int) -> Vigil {
  Vigil { number: 7, finds: List.filled_by(16, i => (bits >> i) & 1 == 1) }
}

// This follows README.md's words, and shares no code with the rules.
fn modeled_words(finds: [Bool]) -> Text {
  var bends: List<Int> = [30], has_missed = false
  for i, is_found in finds {
    if not is_found { has_missed = true }
    change = if not is_found { -5 } else if has_missed { 5 } else { 10 }
    bends.push(min(80, max(20, bends[i] + change)))
  }

  mean = (F64(bends[7..17].sum()) / 10.0 + 0.5).floor().to_fixed(0)
  match finds[6..16].count(is_found => is_found) {
    10 => "{mean}° or beyond"
    0 => "{mean}° or less"
    else => "about {mean}°"
  }
}

test "every possible vigil reads as a plain model says, and no lower for one more find" {
  set_time_limit(5m)
  readings = List.filled_by(1 << 16, bits => vigil_of(bits).reading() else panic("it's over"))
  for bits, reading in readings {
    expect reading.words() == modeled_words(vigil_of(bits).finds)
    expect every i in 0..16 { readings[bits | (1 << i)].degrees >= reading.degrees }
  }
}

test "a reading counts as possible just when some vigil gives it" {
  set_time_limit(5m)
  given = Set.of(List.filled_by(1 << 16, bits => vigil_of(bits).reading()))
  expect every degrees in 20..=80 {
    every wording in Wording.all {
      reading = Reading { degrees, wording }
      reading.is_possible() == given.has(reading)
    }
  }
}

test "no sky comes twice in a vigil, or from the night of the same number" {
  set_time_limit(120s)
  run = each("F".repeat(16), "M".repeat(16), "FMFMFMFMFMFMFMFM")
  prints = (vigil_skies(run) + every_night_sky()).map(fingerprint)
  expect Set.of(prints).size == 16 + 21
}

expect fingerprint(vigil_sky_after("", number: 8)) != fingerprint(vigil_sky_after(""))

// If this fails, links that people have already shared now lead to other skies. This vigil has
// every bend.
test "a vigil's link deals the skies that it always has" {
  set_time_limit(120s)
  prints = vigil_skies("MMFFFFFFFFFFFFMF").map(fingerprint)
  expect prints.chunks(8).map(half => half.join(" ")) == [
    "3df2b5 b4f4f6 4fe77b 12395e 5b3ac2 3c7c0f 8b3e5d 78c936",
    "b5abe7 3ef0d0 9a72ab fdc903 965f3a 6d15f9 e77c58 b1b573",
  ]
}
