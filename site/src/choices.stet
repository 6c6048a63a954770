// The look and the number that a new night or vigil begins with. A link can propose either.
import ./link
import ./night { NightNumber }
import ./round { Pace }
import ./saved

// A link's look stands in for the saved choice until the player picks one.
var linked_pace = link.pace()

pub live pace = @linked_pace else saved.pace

pub fn pick_pace(picked: Pace) {
  @linked_pace = none
  saved.choose_pace(picked)
}

pub fn night_number(is_from_title: Bool) -> NightNumber {
  take_number(link.night_number(), is_from_title)
}

pub fn vigil_number(is_from_title: Bool) -> NightNumber {
  take_number(link.vigil_number(), is_from_title)
}

// A link's number is only for what's begun from the title.
fn take_number(linked: NightNumber?, is_from_title: Bool) -> NightNumber {
  if is_from_title { return linked else Random.below(1_000_000) }
  link.forget()
  Random.below(1_000_000)
}
