// Each alarm can be heard, as a few chirps in its species' voice.
import browser
import ../forest/call { Call }
import ../rules/species { Species }

// In an uproar, only one call is played in each stretch of this many seconds.
const shortest_gap = 0.06

// Each note slides from one pitch to the other, in hertz, and lasts for `seconds`.
data Song { from: F64, to: F64, seconds: F64, notes: Int }

table song_of(voice: Species) -> Song {
  :drongo  => Song { from: 1300, to: 2600, seconds: 0.14, notes: 2 }
  :shrike  => Song { from: 2900, to: 1500, seconds: 0.1, notes: 3 }
  :tit     => Song { from: 5200, to: 4400, seconds: 0.06, notes: 4 }
  :babbler => Song { from: 1250, to: 950, seconds: 0.045, notes: 5 }
  :warbler => Song { from: 3300, to: 4100, seconds: 0.12, notes: 1 }
}

pub var is_on = false

// A browser allows sound only after a click or a key press, so this is made at the first.
var audio: AudioContext? = none
var quiet_until = 0.0

pub fn toggle() {
  @is_on = not @is_on
  if @audio is none and window.supports("AudioContext") { @audio = AudioContext() }
}

pub fn play(call: Call) {
  context = @audio else return
  if not @is_on or context.current_time < @quiet_until { return }

  start = context.current_time
  @quiet_until = start + shortest_gap
  song = song_of(call.voice)
  (tone, volume) = (OscillatorNode(context), GainNode(context, gain: 0.0))

  // No two birds have quite the same pitch, and the distant ones are quieter.
  tone.detune.value = F64(Int(call.caller) % 13 - 6) * 20.0
  loudness = 20.0 / F64(call.from.y)
  for note in 0..song.notes {
    begins = start + F64(note) * song.seconds * 1.4
    tone.frequency.set_value_at_time(song.from, begins)
    tone.frequency.exponential_ramp_to_value_at_time(song.to, begins + song.seconds)
    volume.gain.set_value_at_time(0.0, begins)
    volume.gain.linear_ramp_to_value_at_time(loudness, begins + song.seconds * 0.25)
    volume.gain.linear_ramp_to_value_at_time(0.0, begins + song.seconds)
  }

  side = StereoPannerNode(context, pan: F64(call.from.x / call.from.y * 2))
  tone.connect(volume)
  volume.connect(side)
  side.connect(context.destination)
  tone.start(start)
  tone.stop(start + F64(song.notes) * song.seconds * 1.4)
}
