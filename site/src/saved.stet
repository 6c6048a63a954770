// What the browser remembers between visits.
import json { Json }
import locale
import storage
import time

import ./bridge { Bend }
import ./history { Entry, History }
import ./look { Look }
import ./memory { Memory }
import ./series_number { SeriesNumber }
import ./sitting { Sitting }
import ./vigil { Vigil }

data Settings { look: Look = :look, is_muted: Bool = false }
Settings is Json { look as "pace" }

// The sharpest bridge that's been found at each look, by the look's name.
data Bests { bends: Map<Text, Int> = Map() }
Bests is Json

live settings = storage.slot("magpie-bridge.settings", Settings {})
live bests = storage.slot("magpie-bridge.bests", Bests {})
live history = storage.slot("magpie-bridge.history", History())

// The usual notice of a failed save would cover the buttons under every sky, so the bar tells of
// it.
live memory = storage.slot("magpie-bridge.vigil", Memory(), shows_notice: false)

pub live look = @settings.value.look
pub live is_muted = @settings.value.is_muted
pub live bookmark = @memory.value.bookmark
pub live is_vigil_unsaved = @memory.has_failed

pub fn choose_look(chosen: Look) { @settings.change(it => it.look = chosen) }

pub fn toggle_mute() { @settings.change(it => it.is_muted = not it.is_muted) }

pub fn best_at(played: Look) -> Int? { @bests.value.bends.get(played.name) }

pub fn record_find(played: Look, bend: Bend) {
  @bests.change(it => it.bends[played.name] = max(bend, it.bends.get(played.name) else 0))
}

pub fn remember_vigil(id: Str, number: SeriesNumber, played: Look) {
  @memory.set(Memory.of_new_vigil(id, number, played))
}

// This goes by what's stored now, even if this tab hasn't heard of the latest change.
pub fn take_look(sitting: Sitting) -> Bool { @memory.change(it => it.take_look(sitting)) }

pub fn forget_vigil(id: Str) { @memory.change(it => it.forget(id)) }

pub fn history_at(played: Look) -> List<Entry> { @history.value.at(played) }

// Stores a vigil that has just had a verdict. Returns whether it went into the history, which it
// does at its last verdict, unless its number is there already.
pub fn record_vigil(sitting: Sitting, played: Look) -> Bool {
  was_kept = sitting.vigil.is_over() and add_to_history(sitting.vigil, played)
  @memory.change(it => it.follow(sitting))
  was_kept
}

fn add_to_history(vigil: Vigil, played: Look) -> Bool {
  // A browser that doesn't know its own time zone keeps its clock in UTC.
  now = Clock.now()
  today = locale.local_date(now) else time.date(now)
  @history.change(it => it.keep(vigil, played, today))
}
