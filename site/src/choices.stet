// The look and the number that a new night or vigil begins with. A link can propose either.
import ./link
import ./look { Look }
import ./saved
import ./series_number { SeriesNumber, number_count }

// A link's look stands in for the saved choice until the player picks one.
var linked_look = link.look()

pub live look = @linked_look else saved.look

pub fn pick_look(picked: Look) {
  @linked_look = none
  saved.choose_look(picked)
}

pub fn night_number(is_from_title: Bool) -> SeriesNumber {
  take_number(link.night_number(), is_from_title)
}

pub fn vigil_number(is_from_title: Bool) -> SeriesNumber {
  take_number(link.vigil_number(), is_from_title)
}

// A link's number is only for what's begun from the title.
fn take_number(linked: SeriesNumber?, is_from_title: Bool) -> SeriesNumber {
  if is_from_title { return linked else Random.below(number_count) }
  link.forget()
  Random.below(number_count)
}
