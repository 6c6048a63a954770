// A run of verdicts is written in letters, with F for a find and M for a miss. These play one
// without a page, as night 7 or vigil 7 unless they're given another number.
import ../night { Night }
import ../series_number { SeriesNumber }
import ../sky { Sky }
import ../verdict { Verdict }
import ../vigil { Vigil }

pub fn finds_in(run: Str) -> List<Bool> { run.bytes.map(letter => letter == 'F') }

pub fn night_after(run: Str, number: SeriesNumber = 7) -> Night {
  var night = Night(number)
  for is_found in finds_in(run) {
    night.record(
      Verdict { outcome: if is_found { :found } else { :too_few_birds }, touched: 0, span: 0 },
      [],
    )
  }

  night
}

pub fn vigil_after(run: Str, number: SeriesNumber = 7) -> Vigil {
  var vigil = Vigil(number)
  for is_found in finds_in(run) { vigil.record(is_found) }
  vigil
}

pub fn night_sky_after(run: Str, number: SeriesNumber = 7) -> Sky {
  night_after(run, number: number).deal() else panic("the night is over")
}

pub fn vigil_sky_after(run: Str, number: SeriesNumber = 7) -> Sky {
  vigil_after(run, number: number).deal() else panic("the vigil is over")
}

// All 21 skies that night 7 can deal, which are three tries at each bend.
pub fn every_night_sky() -> List<Sky> {
  List.filled_by(21, i => night_sky_after("M".repeat(i % 3) + "F".repeat(i / 3)))
}

// The sky that each of a vigil's verdicts was given on.
pub fn vigil_skies(run: Str) -> List<Sky> {
  List.filled_by(run.size, i => vigil_sky_after(run[..i]))
}
