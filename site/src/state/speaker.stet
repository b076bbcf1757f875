// Plays the music through Web Audio, unless the player has turned it off.
import browser
import storage
import ../art/music { Sound }

live setting = storage.slot("parades-sound", true)
pub live is_on = @setting.value

var audio: AudioContext? = none

pub fn toggle() { @setting.set(not @is_on) }

// A browser allows sound only after a click or a key press, so those call this.
pub fn wake() {
  if @is_on and @audio is none and window.supports("AudioContext") { @audio = AudioContext() }
}

pub fn play(sounds: [Sound]) {
  if not @is_on { return }
  context = @audio else return
  for sound in sounds {
    match sound {
      :drum(tempo) => drum(context, 120.0 + 330.0 / F64(tempo * tempo), 0.04 + 0.04 * F64(tempo))
      :chime(pitch) => chime(context, 261.63 * 2.0.pow(F64(pitch) / 12.0))
      :honk => honk(context)
    }
  }
}

fn drum(context: AudioContext, frequency: F64, seconds: F64) {
  tone = OscillatorNode(context, frequency: frequency)
  tone.frequency.set_value_at_time(frequency, context.current_time)
  tone.frequency.exponential_ramp_to_value_at_time(frequency / 2.5, context.current_time + seconds)
  strike(context, tone, 0.18, seconds)
}

fn chime(context: AudioContext, frequency: F64) {
  strike(context, OscillatorNode(context, frequency: frequency, type: :triangle), 0.13, 0.7)
}

// The two notes are a semitone apart.
fn honk(context: AudioContext) {
  for frequency in [146.8, 155.6] {
    strike(context, OscillatorNode(context, frequency: frequency, type: :sawtooth), 0.06, 0.3)
  }
}

fn strike(context: AudioContext, tone: OscillatorNode, loudness: F64, seconds: F64) {
  now = context.current_time
  volume = GainNode(context)
  volume.gain.set_value_at_time(loudness, now)
  volume.gain.exponential_ramp_to_value_at_time(0.001, now + seconds)
  tone.connect(volume)
  volume.connect(context.destination)
  tone.start(now)
  tone.stop(now + seconds)
}
