// Sounds notes as soft bells with an echo.
import browser
import ./music { Note }

const ring_seconds = 1.8

data Speaker { context: AudioContext, input: DynamicsCompressorNode }

pub var is_on = false

// A browser allows sound only after a click or a key press, so this is made at the first.
var speaker: Speaker? = none

pub fn toggle() {
  @is_on = not @is_on
  if @speaker is none and window.supports("AudioContext") { @speaker = new_speaker() }
}

fn new_speaker() -> Speaker {
  context = AudioContext()
  input = DynamicsCompressorNode(context)
  echo = DelayNode(context, delay_time: 0.31)
  fade = GainNode(context, gain: 0.3)
  input.connect(context.destination)
  input.connect(echo)
  echo.connect(fade)
  fade.connect(echo)
  fade.connect(context.destination)
  Speaker { context, input }
}

pub fn play(note: Note) {
  Speaker { context, input } = @speaker else return
  now = context.current_time
  tone = OscillatorNode(context, frequency: note.hertz)
  volume = GainNode(context, gain: 0)
  volume.gain.set_value_at_time(0, now)
  volume.gain.linear_ramp_to_value_at_time(note.volume, now + 0.012)
  volume.gain.exponential_ramp_to_value_at_time(0.0005, now + ring_seconds)
  side = StereoPannerNode(context, pan: note.pan * 0.7)
  tone.connect(volume)
  volume.connect(side)
  side.connect(input)
  tone.start(now)
  tone.stop(now + ring_seconds)
}
