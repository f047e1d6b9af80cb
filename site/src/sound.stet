// Panpipes, more or less. Each wave of a cascade is a note higher than the last.
import browser
import ./beats { Beat }
import ./slots

// A minor pentatonic scale, in hertz.
const scale = [220.0, 261.6, 293.7, 329.6, 392.0, 440.0, 523.3, 587.3, 659.3, 784.0, 880.0]
const fanfare = [5, 6, 8, 7, 8, 10]

pub live is_on = slots.sound.value

// A browser only allows sound after a press, so this is made for the first note.
var audio: AudioContext? = none

pub fn toggle() { slots.sound.set(not @is_on) }

pub fn play_beat(beat: Beat) {
  match beat.act {
    :handing => pipe(0)
    :fuming => pipe(min(3 + beat.wave, scale.size - 1))
    :shrugging => {}
  }
}

pub fn play_fanfare() {
  for at, note in fanfare { pipe(note, delay: F64(at) * 0.13) }
}

fn pipe(note: Int, delay: F64 = 0.0) {
  if not @is_on { return }
  if @audio is none and window.supports("AudioContext") { @audio = AudioContext() }
  context = @audio else return

  start = context.current_time + delay
  tone = OscillatorNode(context, frequency: scale[note], type: :triangle)
  volume = GainNode(context)
  volume.gain.set_value_at_time(0.001, start)
  volume.gain.exponential_ramp_to_value_at_time(0.14, start + 0.04)
  volume.gain.exponential_ramp_to_value_at_time(0.001, start + 0.5)
  tone.connect(volume)
  volume.connect(context.destination)
  tone.start(start)
  tone.stop(start + 0.5)
}
