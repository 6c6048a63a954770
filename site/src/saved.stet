// What the browser remembers between visits.
import json { Json }
import storage

import ./bridge { Bend }
import ./round { Pace }

data Settings { pace: Pace = :look, is_muted: Bool = false }
Settings is Json

// The sharpest bridge that's been found at each pace, by the pace's name.
data Bests { bends: Map<Text, Int> = Map() }
Bests is Json

live settings = storage.slot("magpie-bridge.settings", Settings {})
live bests = storage.slot("magpie-bridge.bests", Bests {})

pub live pace = @settings.value.pace
pub live is_muted = @settings.value.is_muted

pub fn choose_pace(chosen: Pace) { @settings.change(it => it.pace = chosen) }

pub fn toggle_mute() { @settings.change(it => it.is_muted = not it.is_muted) }

pub fn best_at(played: Pace) -> Int? { @bests.value.bends.get(played.name) }

pub fn record_find(played: Pace, bend: Bend) {
  @bests.change(it => it.bends[played.name] = max(bend, it.bends.get(played.name) else 0))
}
