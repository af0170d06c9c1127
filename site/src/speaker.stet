// Grunts, squeals and snores. Each is a buzz that's shaped by a filter, as a voice is by a throat.
import browser

// The buzz slides from one pitch to another. The pitches and the throat are in hertz.
pub table Noise | from: F64 | to: F64 | throat: F64 | seconds: F64 | volume: F64 {
  grunt         | 150.0     | 85.0    | 520.0       | 0.16         | 0.35
  squeal        | 620.0     | 980.0   | 1500.0      | 0.22         | 0.1
  snore         | 24.0      | 40.0    | 330.0       | 1.3          | 0.6
  whistle       | 700.0     | 430.0   | 520.0       | 1.1          | 0.025
}

// This is a port so that tests can listen.
pub port Speaker {
  // A browser allows sound only after a click or a key press, so this is called in answer to one.
  // Nothing plays until then.
  switch_on()
  play(noise: Noise, loudness: F64)
}

var audio: AudioContext? = none

pub data WebAudio {}

pub WebAudio is Speaker {
  fn switch_on(self) {
    if speaker.audio is none and window.supports("AudioContext") { speaker.audio = AudioContext() }
  }

  fn play(self, noise: Noise, loudness: F64) {
    context = speaker.audio else return
    start = context.current_time
    end = start + noise.seconds

    buzz = OscillatorNode(context, type: :sawtooth)
    buzz.frequency.set_value_at_time(noise.from, start)
    buzz.frequency.exponential_ramp_to_value_at_time(noise.to, end)
    throat = BiquadFilterNode(context, type: :bandpass, frequency: noise.throat, q: 2.0)
    swell = GainNode(context)
    swell.gain.set_value_at_time(0.0, start)
    swell.gain.linear_ramp_to_value_at_time(noise.volume * loudness, start + noise.seconds * 0.4)
    swell.gain.linear_ramp_to_value_at_time(0.0, end)

    buzz.connect(throat)
    throat.connect(swell)
    swell.connect(context.destination)
    buzz.start(start)
    buzz.stop(end)
  }
}
