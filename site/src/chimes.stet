// A few bell-like notes. None depends on where the bridge is, so the ear can't give it away.
import browser

import ./saved
import ./scene

// A pentatonic scale, in semitones.
const scale = [0, 2, 4, 7, 9]
const lowest_frequency = 293.66

// A browser allows sound only after a click or a key press, so this is made for the first note.
var audio: AudioContext? = none

// The notes that are still to come pass through this, so that they can all be cut off.
var outlet: GainNode? = none

// While the sound is muted, no note has a way to the speakers, however early it was queued.
tested claim if saved.is_muted { @outlet is none }

// A run up the scale as the bridge lights, and a chord as the stars meet.
pub fn play_find() {
  for step in 0..8 { ring(step, 0.1 + 0.12 * F64(step), 0.07) }
  for i, step in [0, 3, 7, 10] { ring(step, scene.stars_meet + 0.05 * F64(i), 0.09) }
}

pub fn play_miss() {
  ring(-1, 0.0, 0.1)
  ring(-3, 0.3, 0.1)
}

// Another tab can mute the sound too, so this follows the setting and not the button.
task hush_when_muted {
  run while saved.is_muted

  hush()
}

pub fn hush() {
  if @outlet is some(outlet) { outlet.disconnect() }
  @outlet = none
}

fn ring(step: Int, delay: F64, loudness: F64) {
  if saved.is_muted { return }
  (context, output) = open_audio() else return
  start = context.current_time + delay
  semitones = 12 * step.floor_div(scale.size) + scale[step.floor_mod(scale.size)]
  frequency = lowest_frequency * (F64(semitones) / 12.0).exp2()
  tone = OscillatorNode(context, frequency: frequency, type: :triangle)
  volume = GainNode(context, gain: 0.0)
  volume.gain.set_value_at_time(0.0, start)
  volume.gain.linear_ramp_to_value_at_time(loudness, start + 0.01)
  volume.gain.exponential_ramp_to_value_at_time(0.0005, start + 2.2)
  tone.connect(volume)
  volume.connect(output)
  tone.start(start)
  tone.stop(start + 2.2)
}

fn open_audio() -> (AudioContext, GainNode)? {
  if @audio is none and window.supports("AudioContext") { @audio = AudioContext() }
  context = try @audio
  if @outlet is none {
    fresh = GainNode(context)
    fresh.connect(context.destination)
    @outlet = fresh
  }

  (context, try @outlet)
}
