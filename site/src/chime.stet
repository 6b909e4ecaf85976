// The sound that says a change is due.
import browser
import storage

var audio: AudioContext? = none

live setting = storage.slot("chimes", true)

pub live is_on = @setting.value

pub fn toggle() {
  @setting.set(not @is_on)
  ring()
}

// A browser allows sound only after a click or a key press, so this is called from those.
pub fn prepare() {
  if @audio is none and window.supports("AudioContext") { @audio = AudioContext() }
}

pub fn ring() {
  if @is_on { Speaker.sound() }
}

// A test can't hear, so it counts these calls.
pub port Speaker {
  sound()
}

pub data BrowserSpeaker {}

pub BrowserSpeaker is Speaker {
  fn sound(self) { strike_twice() }
}

fn strike_twice() {
  if @audio is some(context) {
    strike(context, 880.0, context.current_time)
    strike(context, 1174.7, context.current_time + 0.2)
  }
}

fn strike(context: AudioContext, frequency: F64, at: F64) {
  tone = OscillatorNode(context, frequency: frequency)
  volume = GainNode(context)
  volume.gain.set_value_at_time(0.2, at)
  volume.gain.exponential_ramp_to_value_at_time(0.001, at + 1.2)
  tone.connect(volume)
  volume.connect(context.destination)
  tone.start(at)
  tone.stop(at + 1.2)
}
