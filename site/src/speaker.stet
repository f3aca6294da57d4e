// The page's only way to make a sound. It's a port, so that a test can hear what's played.
import browser

pub port Speaker {
  play(frequency: F64, seconds: F64, loudness: F64, delay: F64)
}

// A browser allows sound only after a click or a key press, so this is made for the first note.
var audio: AudioContext? = none

pub data Oscillators {}

pub Oscillators is Speaker {
  fn play(self, frequency: F64, seconds: F64, loudness: F64, delay: F64) {
    if speaker.audio is none and window.supports("AudioContext") { speaker.audio = AudioContext() }
    context = speaker.audio else return
    start = context.current_time + delay
    tone = OscillatorNode(context, frequency: frequency, type: :triangle)
    volume = GainNode(context)
    volume.gain.set_value_at_time(loudness, start)
    volume.gain.exponential_ramp_to_value_at_time(0.001, start + seconds)
    tone.connect(volume)
    volume.connect(context.destination)
    tone.start(start)
    tone.stop(start + seconds)
  }
}
