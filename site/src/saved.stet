// What the browser remembers between visits.
import json { Json }
import storage

import ./bridge { Bend }
import ./round { Pace }

data Settings { pace: Pace = :look }
Settings is Json

// The sharpest bridge that's been found at each pace, by the pace's name.
data Bests { bends: Map<Text, Int> = Map() }
Bests is Json

live settings = storage.slot("magpie-bridge.settings", Settings {})
live bests = storage.slot("magpie-bridge.bests", Bests {})

pub live pace = @settings.value.pace

pub fn choose_pace(chosen: Pace) { @settings.change(it => it.pace = chosen) }

pub fn best_at(played: Pace) -> Int? { @bests.value.bends.get(played.name) }

pub fn record_find(played: Pace, bend: Bend) {
  @bests.change(it => it.bends[played.name] = max(bend, it.bends.get(played.name) else 0))
}
