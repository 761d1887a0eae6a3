// The sounds are all synthesized, so no chair was harmed.
import browser

// A browser allows sound only after a click or a key press, so this is made for the first one.
var audio: AudioContext? = none

// Each sound slides through its pitches, in hertz. `brightness` is where its overtones are cut off.
pub table Sound | seconds: F64 | brightness: F64 | pitches: List<F64> {
  chair         | 1.5          | 620.0           | [95.0, 62.0, 74.0, 51.0, 66.0, 44.0, 58.0, 36.0, 30.0, 70.0, 190.0]
  knock         | 0.08         | 800.0           | [260.0, 110.0]
  creak         | 0.5          | 1700.0          | [22.0, 48.0, 30.0, 85.0]
  tumble        | 0.9          | 700.0           | [620.0, 380.0, 90.0]
}

pub fn play(sound: Sound) {
  if @audio is none and window.supports("AudioContext") { @audio = AudioContext() }
  context = @audio else return
  start = context.current_time

  tone = OscillatorNode(context, type: :sawtooth)
  tone.frequency.set_value_at_time(sound.pitches[0], start)
  for i, pitch in sound.pitches {
    tone.frequency.linear_ramp_to_value_at_time(
      pitch,
      start + sound.seconds * F64(i + 1) / F64(sound.pitches.size),
    )
  }

  volume = GainNode(context)
  volume.gain.set_value_at_time(0.12, start)
  volume.gain.set_value_at_time(0.12, start + 0.85 * sound.seconds)
  volume.gain.linear_ramp_to_value_at_time(0.0, start + sound.seconds)

  muffler = BiquadFilterNode(context, type: :lowpass, frequency: sound.brightness, q: 7.0)
  tone.connect(muffler)
  muffler.connect(volume)
  volume.connect(context.destination)
  tone.start(start)
  tone.stop(start + sound.seconds)
}
