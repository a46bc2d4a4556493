// The sound of the bells. It's behind a port so that tests can listen.
import browser

pub port Speaker {
  // A browser allows sound only after a click or a key press, so call this from one.
  wake()
  strike(frequency: F64, delay: Duration)
}

data Partial { ratio: F64, volume: F64, seconds: F64 }

// A church bell's hum, prime, tierce, nominal and two overtones. The higher ones die away sooner.
const partials = [
  Partial { ratio: 0.5, volume: 0.04, seconds: 2.4 },
  Partial { ratio: 1.0, volume: 0.11, seconds: 1.6 },
  Partial { ratio: 1.2, volume: 0.03, seconds: 0.8 },
  Partial { ratio: 2.0, volume: 0.09, seconds: 1.0 },
  Partial { ratio: 3.0, volume: 0.04, seconds: 0.5 },
  Partial { ratio: 4.1, volume: 0.02, seconds: 0.3 },
]

var audio: AudioContext? = none

pub data WebAudio {}

pub WebAudio is Speaker {
  fn wake(self) { start_audio() }

  fn strike(self, frequency: F64, delay: Duration) { sound_bell(frequency, delay) }
}

action start_audio() {
  overlap if running

  if @audio is none and window.supports("AudioContext") { @audio = AudioContext() }
  context = @audio else return

  // A phone suspends the sound when it's locked or takes a call. If it won't resume, the rows
  // still play silently, and the next press of Play tries again.
  if context.state != :running {
    await context.resume() catch _ {}
  }
}

fn sound_bell(frequency: F64, delay: Duration) {
  context = @audio else return

  // Blows that were queued during a suspension would all sound at once when it ended.
  if context.state != :running and context.current_time > 0.0 { return }
  start = context.current_time + F64(delay.ms()) / 1000.0
  for partial in partials { sound(context, frequency, partial, start) }
}

fn sound(context: AudioContext, frequency: F64, partial: Partial, start: F64) {
  tone = OscillatorNode(context, frequency: frequency * partial.ratio)
  loudness = GainNode(context, gain: 0.0)
  loudness.gain.set_value_at_time(0.0, start)
  loudness.gain.linear_ramp_to_value_at_time(partial.volume, start + 0.004)
  loudness.gain.exponential_ramp_to_value_at_time(0.0005, start + partial.seconds)
  tone.connect(loudness)
  loudness.connect(context.destination)
  tone.start(start)
  tone.stop(start + partial.seconds)
}
