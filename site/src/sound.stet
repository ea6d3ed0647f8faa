// A note for each leap, which climbs the scale as the leaps get higher.
import browser
import storage

// A pentatonic scale, in hertz, so that any of its notes go together.
const scale = [261.63, 293.66, 329.63, 392.0, 440.0, 523.25, 587.33, 659.25]
const fanfare = [523.25, 659.25, 783.99, 1046.5]

live setting = storage.slot("sound", false)
pub live is_on = @setting.value

// A browser allows sound only after a click or a key press, so this is made for the first note.
var audio: AudioContext? = none

pub fn toggle() {
  @setting.set(not @is_on)
  spring(1)
}

pub fn spring(height: Int) {
  pitch = scale[height.clamp(0, scale.size - 1)]
  play(pitch / 2.0, pitch * 1.5, 0.0)
}

pub fn celebrate() {
  for i, pitch in fanfare { play(pitch, pitch, 0.12 * F64(i)) }
}

// Plays a note that slides from one pitch to another, after a delay in seconds.
fn play(from: F64, to: F64, delay: F64) {
  if not @is_on { return }
  if @audio is none and window.supports("AudioContext") { @audio = AudioContext() }
  context = @audio else return
  start = context.current_time + delay
  tone = OscillatorNode(context, type: :triangle)
  tone.frequency.set_value_at_time(from, start)
  tone.frequency.exponential_ramp_to_value_at_time(to, start + 0.25)
  volume = GainNode(context)
  volume.gain.set_value_at_time(0.18, start)
  volume.gain.exponential_ramp_to_value_at_time(0.001, start + 0.7)
  tone.connect(volume)
  volume.connect(context.destination)
  tone.start(start)
  tone.stop(start + 0.7)
}
