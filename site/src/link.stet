// A link such as ?vigil=7&look=3 asks for a night's or a vigil's skies, and a length of look. Each
// part is read by itself, so a bad one leaves the others alone.
import browser
import router

import ./look { Look }
import ./series { Series }
import ./series_number { SeriesNumber }

pub fn night_number() -> SeriesNumber? { SeriesNumber.of(try part("night")) }

pub fn vigil_number() -> SeriesNumber? { SeriesNumber.of(try part("vigil")) }

pub fn look() -> Look? {
  seconds = try part("look")
  Look.all.first_where(choice => choice.seconds == seconds)
}

fn part(name: Str) -> Int? { (try router.query(name)).to_int() }

// Without this, a reload would go back to what the player was invited to.
pub fn forget() {
  if ["night", "vigil", "look"].any(name => router.query(name) is not none) { router.replace("/") }
}

pub fn to(series: Series, played: Look) -> Text {
  skies = match series {
    :night(night) => "night={night.number}"
    :vigil(sitting) => "vigil={sitting.vigil.number}"
  }

  "{window.location.origin}{window.location.pathname}?{skies}&look={played.seconds}"
}
