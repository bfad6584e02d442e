// The game's few sounds, and whether the players want them.
import browser
import storage
import ../rules/pair { Who }

live muted = storage.slot("muted", false)
pub live is_muted = @muted.value

// A browser allows sound only after a click or a key press, so this is made for the first note.
var audio: AudioContext? = none

pub fn toggle() { @muted.set(not @is_muted) }

pub fn footstep(who: Who) {
  play([if who == :juno { 330.0 } else { 247.0 }], 0.07, 0.05)
}

pub fn bump() { play([147.0, 110.0], 0.12, 0.12) }
pub fn chime() { play([659.0, 784.0, 1047.0], 0.4, 0.1) }

pub fn fanfare() {
  play([523.0, 659.0, 784.0, 1047.0, 784.0, 1047.0, 1319.0], 0.6, 0.1)
}

// Plays the pitches one after another, and lets each ring for so many seconds.
fn play(pitches: [F64], ring: F64, loudness: F64) {
  if @is_muted { return }
  if @audio is none and window.supports("AudioContext") { @audio = AudioContext() }
  context = @audio else return
  for i, pitch in pitches {
    start = context.current_time + F64(i) * 0.1
    (tone, volume) = (OscillatorNode(context, frequency: pitch, type: :triangle), GainNode(context))
    volume.gain.set_value_at_time(loudness, start)
    volume.gain.exponential_ramp_to_value_at_time(0.001, start + ring)
    tone.connect(volume)
    volume.connect(context.destination)
    tone.start(start)
    tone.stop(start + ring)
  }
}
