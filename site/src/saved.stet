// What the browser remembers between visits.
import json { Json }
import storage

import ./round { Pace }

data Settings { pace: Pace = :look }
Settings is Json

live settings = storage.slot("magpie-bridge.settings", Settings {})

pub live pace = @settings.value.pace

pub fn choose_pace(chosen: Pace) { @settings.change(it => it.pace = chosen) }
