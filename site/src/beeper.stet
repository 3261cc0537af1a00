// The page's two sounds. They're behind a port so that a test can listen.
import browser

pub table Cue   | hertz: F64 | seconds: F64 {
  get_ready     | 660.0      | 0.12
  open_the_door | 990.0      | 0.8
}

pub port Beeper {
  // A browser allows sound only if it's first asked for just after a tap.
  warm_up() within 5s
  sound(cue: Cue)
}

pub data Speaker {}

pub Speaker is Beeper {
  fn warm_up(self) -> Beeper.warm_up {
    await start_audio()
    :ok
  }

  fn sound(self, cue: Cue) { play(cue) }
}

var audio: AudioContext? = none

fn start_audio() {
  if @audio is none and window.supports("AudioContext") { @audio = AudioContext() }
  context = @audio else return
  await context.resume() catch _ { @audio = none }
}

fn play(cue: Cue) {
  context = @audio else return
  if context.state != :running { return }
  now = context.current_time
  tone = OscillatorNode(context, frequency: cue.hertz, type: :triangle)
  volume = GainNode(context)
  volume.gain.set_value_at_time(0.4, now)
  volume.gain.linear_ramp_to_value_at_time(0.0, now + cue.seconds)
  tone.connect(volume)
  volume.connect(context.destination)
  tone.start(now)
  tone.stop(now + cue.seconds)
}
