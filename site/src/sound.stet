// Small glassy sounds, and the switch that silences them.
import browser
import storage

// A pentatonic scale, in hertz, with a note for each letter of the longest word.
const scale = [523.25, 587.33, 659.25, 783.99, 880.0, 1046.5, 1174.66, 1318.51]
const note_gap = 0.08

live muted = storage.slot("muted", false)
pub live is_on = not @muted.value

// A browser allows sound only after a click or a key press, so this is made for the first note.
var audio: AudioContext? = none

pub fn toggle() { @muted.set(@is_on) }

pub fn tick() { ring(330.0, 0.0, 0.07) }

// A longer word climbs further up the scale.
pub fn chime(letters: Int) {
  for i, pitch in scale[..letters] { ring(pitch, F64(i + 1) * note_gap, 0.7) }
}

// This waits for the chime of the winning word.
pub fn fanfare() {
  for i, degree in [0, 2, 3, 5, 7] { ring(scale[degree] / 2.0, 0.8 + F64(i) * note_gap, 2.4) }
}

fn ring(pitch: F64, delay: F64, seconds: F64) {
  if not @is_on { return }
  if @audio is none and window.supports("AudioContext") { @audio = AudioContext() }
  context = @audio else return
  start = context.current_time + delay
  tone = OscillatorNode(context, frequency: pitch, type: :sine)
  volume = GainNode(context)
  volume.gain.set_value_at_time(0.0, start)
  volume.gain.linear_ramp_to_value_at_time(0.09, start + 0.005)
  volume.gain.exponential_ramp_to_value_at_time(0.0005, start + seconds)
  tone.connect(volume)
  volume.connect(context.destination)
  tone.start(start)
  tone.stop(start + seconds)
}
