// The booth's noises, each made of a few short notes.
import browser
import storage

import ./rules/cues { Cue }

live muting = storage.slot("is_muted", false, shows_notice: false)
pub live is_muted = @muting.value
pub live has_failed = @muting.has_failed

pub fn toggle() {
  @muting.set(not @is_muted)
  switch_on()
}

// A note slides from `hertz` to that times `bend`. Its times are in seconds.
data Note { hertz: F64, bend: F64 = 1.0, delay: F64 = 0.0, length: F64 = 0.1, volume: F64 = 0.12 }

fn notes_of(cue: Cue) -> List<Note> {
  match cue {
    :flash => [
      Note { hertz: 2400.0, bend: 0.1, length: 0.05 },
      Note { hertz: 1800.0, bend: 2.5, length: 0.6, volume: 0.012 },
    ]
    :new_strip => tune([196.0, 262.0])
    :clip => [Note { hertz: 210.0, bend: 0.4, volume: 0.25 }]
    :drip => [Note { hertz: 650.0, bend: 2.4, length: 0.08 }]
    :timer(:early) => []
    :timer(:ready) => [Note { hertz: 1047.0, length: 0.7 }]
    :timer(:urgent) => tune([880.0, 880.0, 880.0])
    :timer(:overdue) => [Note { hertz: 165.0, bend: 0.8, length: 0.5, volume: 0.25 }]
    :delivered(:perfect) => tune([523.0, 659.0, 784.0, 1047.0])
    :delivered(:passable) => tune([523.0, 587.0])
    :delivered(:spoiled) => tune([311.0, 294.0, 277.0, 262.0])
  }
}

fn tune(pitches: [F64]) -> List<Note> {
  List.filled_by(pitches.size, i => Note { hertz: pitches[i], delay: 0.11 * F64(i), length: 0.25 })
}

var audio: AudioContext? = none
live is_switched_on = @audio is not none

// Some browsers allow sound only if this is called during a click or a key press.
pub fn switch_on() {
  if @is_muted { return }
  if not @is_switched_on and window.supports("AudioContext") { @audio = AudioContext() }
}

pub fn play(cue: Cue) {
  claim if old @is_muted { play_note never called }

  // This is only tested, since it depends on the browser having Web Audio.
  tested claim @is_muted or @is_switched_on

  if @is_muted { return }

  // Another tab may have turned the sound on.
  switch_on()
  context = @audio else return
  for note in notes_of(cue) { play_note(context, note) }
}

fn play_note(context: AudioContext, note: Note) {
  start = context.current_time + note.delay
  end = start + note.length
  tone = OscillatorNode(context, type: :triangle)
  tone.frequency.set_value_at_time(note.hertz, start)
  tone.frequency.exponential_ramp_to_value_at_time(note.hertz * note.bend, end)
  loudness = GainNode(context)
  loudness.gain.set_value_at_time(note.volume, start)
  loudness.gain.exponential_ramp_to_value_at_time(0.001, end)
  tone.connect(loudness)
  loudness.connect(context.destination)
  tone.start(start)
  tone.stop(end)
}
