// The game's sounds, which are made on the spot from tones and noise.
import browser
import random
import storage

live mute_setting = storage.slot("muted", false)
pub live is_muted = @mute_setting.value

// A browser allows sound only after a press, so this is made for the first throw.
var audio: AudioContext? = none

pub fn toggle() { @mute_setting.set(not @is_muted) }

pub fn whoosh() { hiss(400, 1600, 0.5, 0.12) }

pub fn splat() {
  hiss(2600, 200, 0.35, 0.5)
  tone(170, 50, 0.18)
}

pub fn clash() {
  for pitch in [233.0, 247.0] { tone(pitch, pitch * 0.9, 0.4, delay: 0.2) }
}

pub fn fanfare() { tune([523.25, 659.25, 783.99, 1046.5, 1318.5], 0.11) }
pub fn sigh() { tune([392.0, 349.23, 311.13, 261.63], 0.22) }

fn tune(pitches: [F64], beat: F64) {
  for i, pitch in pitches { tone(pitch, pitch, 0.7, delay: 0.3 + beat * F64(i)) }
}

fn speaker() -> AudioContext? {
  if @is_muted { return none }
  if @audio is none and window.supports("AudioContext") { @audio = AudioContext() }
  @audio
}

fn tone(from_pitch: F64, to_pitch: F64, seconds: F64, delay: F64 = 0.0) {
  context = speaker() else return
  start = context.current_time + delay
  source = OscillatorNode(context, type: :triangle)
  glide(source.frequency, from_pitch, to_pitch, start, seconds)
  source.connect(fader(context, 0.18, start, seconds))
  source.start(start)
  source.stop(start + seconds)
}

fn hiss(from_pitch: F64, to_pitch: F64, seconds: F64, volume: F64) {
  context = speaker() else return
  start = context.current_time
  source = AudioBufferSourceNode(context, buffer: noise(context))
  filter = BiquadFilterNode(context, type: :lowpass)
  glide(filter.frequency, from_pitch, to_pitch, start, seconds)
  source.connect(filter)
  filter.connect(fader(context, volume, start, seconds))
  source.start(start)
}

// Half a second of white noise.
fn noise(context: AudioContext) -> AudioBuffer {
  var rng = random.new(1)
  buffer = context.create_buffer(1, 4000, 8000)
  buffer.copy_to_channel(List.filled_by(4000, _ => F32(2.0 * rng.float() - 1.0)), 0)
  buffer
}

fn fader(context: AudioContext, volume: F64, start: F64, seconds: F64) -> GainNode {
  node = GainNode(context)
  glide(node.gain, volume, 0.002, start, seconds)
  node.connect(context.destination)
  node
}

fn glide(setting: AudioParam, from: F64, to: F64, start: F64, seconds: F64) {
  setting.set_value_at_time(from, start)
  setting.exponential_ramp_to_value_at_time(to, start + seconds)
}
