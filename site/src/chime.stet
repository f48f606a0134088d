// The sound of the election bell, which is off until someone asks for it.
import browser
import ./session

const strike_hertz = 392.0

// A bell's overtones aren't harmonics. Each has a ratio to the strike note, and rings for so many
// seconds.
const overtones: List<(F64, F64)> = [
  (0.5, 4.0), (1.0, 3.0), (1.19, 2.2), (1.5, 1.6), (2.0, 1.4), (2.74, 0.7),
]

var audio: AudioContext? = none
pub var is_on = false

// A browser allows sound only after a click or a key press, so this is where it's set up.
pub fn toggle() {
  if @audio is none and window.supports("AudioContext") { @audio = AudioContext() }
  @is_on = not @is_on
}

// This also rings when the sound is turned on, so that its volume can be judged.
task ring_for_each_reign {
  run while @is_on
  restart on session.past.size

  context = @audio else return
  for (ratio, seconds) in overtones { sound(context, strike_hertz * ratio, seconds) }
}

fn sound(context: AudioContext, hertz: F64, seconds: F64) {
  now = context.current_time
  tone = OscillatorNode(context, frequency: hertz)
  volume = GainNode(context)
  volume.gain.set_value_at_time(0.06, now)
  volume.gain.exponential_ramp_to_value_at_time(0.0001, now + seconds)
  tone.connect(volume)
  volume.connect(context.destination)
  tone.start(now)
  tone.stop(now + seconds)
}
