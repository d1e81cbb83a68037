// The engine's noises, which are off until they're asked for.
import browser
import ./rules/commentary { tally_of }
import ./workshop

table Noise | hertz: F64 | loudness: F64 | seconds: F64 {
  ratchet   | 900.0      | 0.04          | 0.02
  carry     | 210.0      | 0.3           | 0.09
  bell      | 1568.0     | 0.12          | 0.7
}

// How far the engine has got, in the ways that can be heard.
data Progress { turn: Int, click: Int, carries: Int }

live progress = Progress {
  turn: workshop.turn,
  click: workshop.click,
  carries: tally_of(workshop.columns).carried,
}

pub var is_on = false

// A browser allows sound only after a click or a key press, so this is made by the switch.
var audio: AudioContext? = none

pub fn switch_to(is_wanted: Bool) {
  if @audio is none and window.supports("AudioContext") { @audio = AudioContext() }
  @is_on = is_wanted
}

task listen {
  run while @is_on

  var heard = @progress
  loop {
    await until @progress != heard
    play(noise_between(heard, @progress))
    heard = @progress
  }
}

fn noise_between(before: Progress, after: Progress) -> Noise {
  if after.turn > before.turn { return :bell }
  if after.carries != before.carries { :carry } else { :ratchet }
}

fn play(noise: Noise) {
  context = @audio else return
  now = context.current_time
  tone = OscillatorNode(context, frequency: noise.hertz, type: :triangle)
  volume = GainNode(context)
  volume.gain.set_value_at_time(noise.loudness, now)
  volume.gain.exponential_ramp_to_value_at_time(0.001, now + noise.seconds)
  tone.connect(volume)
  volume.connect(context.destination)
  tone.start(now)
  tone.stop(now + noise.seconds)
}
