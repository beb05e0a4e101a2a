// The one way for the page to make a sound. It's a port, so that tests can listen.
import browser

// A sine wave that starts after `delay` seconds, and dies away over `seconds`.
pub data Tone { pitch: F64, volume: F64, seconds: F64, delay: F64 }

pub port Speaker {
  play(tone: Tone)
}

// A browser allows sound only after a click or a key press, so this is made for the first note.
var audio: AudioContext? = none

pub data WebAudio {}

pub WebAudio is Speaker {
  fn play(self, tone: Tone) { synthesize(tone) }
}

fn synthesize(tone: Tone) {
  if @audio is none and window.supports("AudioContext") { @audio = AudioContext() }
  context = @audio else return

  start = context.current_time + tone.delay
  wave = OscillatorNode(context, frequency: tone.pitch)
  fader = GainNode(context)
  fader.gain.set_value_at_time(tone.volume, start)
  fader.gain.exponential_ramp_to_value_at_time(0.0005, start + tone.seconds)
  wave.connect(fader)
  fader.connect(context.destination)
  wave.start(start)
  wave.stop(start + tone.seconds)
}
