// The doorbell, the knocks and the dinner bell.
import browser

pub var is_on = true

// A browser allows sound only after a click or a key press, so this is made for the first note.
var audio: AudioContext? = none

pub fn toggle() { @is_on = not @is_on }

pub fn doorbell() {
  play(659.3, seconds: 1.2)
  play(523.3, seconds: 1.8, after: 0.45)
}

pub fn knock() { play(110.0 + F64(Random.below(50)), seconds: 0.14) }

pub fn dinner_bell() {
  for i, pitch in [523.3, 659.3, 784.0, 1046.5] { play(pitch, seconds: 1.6, after: F64(i) * 0.16) }
}

fn play(pitch: F64, seconds: F64 = 1.0, after: F64 = 0.0) {
  if @is_on { Speaker.play(pitch, seconds, after) }
}

// A test puts its own provider here, to listen.
pub port Speaker {
  play(pitch: F64, seconds: F64, after: F64)
}

pub data WebAudio {}

pub WebAudio is Speaker {
  fn play(self, pitch: F64, seconds: F64, after: F64) { sound_note(pitch, seconds, after) }
}

fn sound_note(pitch: F64, seconds: F64, after: F64) {
  // Notes that are played before the browser allows it would all sound together later.
  if not navigator.user_activation.has_been_active { return }
  if @audio is none and window.supports("AudioContext") { @audio = AudioContext() }
  context = @audio else return
  start = context.current_time + after
  tone = OscillatorNode(context, frequency: pitch, type: :triangle)
  volume = GainNode(context)
  volume.gain.set_value_at_time(0.18, start)
  volume.gain.exponential_ramp_to_value_at_time(0.001, start + seconds)
  tone.connect(volume)
  volume.connect(context.destination)
  tone.start(start)
  tone.stop(start + seconds)
}
