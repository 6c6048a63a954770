// What the browser has stored. The names are written out, so that renaming one fails the tests.
import json
import test_tabs { BrowserTab }

import ../history { History }
import ../look { Look }
import ./runs { finds_in }

pub const settings_key = "magpie-bridge.settings"
pub const bests_key = "magpie-bridge.bests"
pub const history_key = "magpie-bridge.history"
pub const vigil_key = "magpie-bridge.vigil"

// Vigil 7 with a 3-second look, as the page stores it. `has_had_look` can be left out.
pub fn stored_vigil(verdicts: Str, has_had_look: Bool? = none) -> Text {
  look = if has_had_look is some(has) { ",\"has_had_look\":{has}" } else { "" }
  finds = json.encode(finds_in(verdicts))
  "\{\"bookmark\":\{\"id\":\"a\",\"vigil\":\{\"number\":7,\"finds\":{finds}},\"pace\":\"glance\"{look}}}"
}

// The numbers of the vigils in the history, at one look or at all of them.
pub fn kept_numbers(tab: BrowserTab, at: Look? = none) -> List<Int> {
  history = json.decode<History>(tab.stored(:local, history_key) else return [])
  looks = Look.all.filter(look => at is none or at == look)
  looks.flat_map(look => history.at(look)).map(entry => Int(entry.number))
}
