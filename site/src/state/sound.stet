// The game's noises, which are all synthesized.
import browser
import storage
import ../rules/ring { Penguin }

live setting = storage.slot("pebble-truce-sound", true)

pub live is_on = @setting.value

// A browser allows sound only after a click or a key press, so this is made for the first noise.
var audio: AudioContext? = none

// A note that slides from one pitch to another. Pitches are in hertz, and times in seconds.
data Note { from: F64, to: F64, length: F64, delay: F64 = 0.0, is_harsh: Bool = false }

table voice_of(penguin: Penguin) -> F64 {
  :pip   => 520.0
  :mabel => 390.0
  :gus   => 250.0
  :tilly => 680.0
}

pub fn toggle() { @setting.set(not @is_on) }

pub fn clack() { play(Note { from: 900.0, to: 500.0, length: 0.06 }) }

pub fn squawk(penguin: Penguin) {
  pitch = voice_of(penguin)
  play(Note { from: pitch, to: pitch * 1.4, length: 0.1, is_harsh: true })
  play(Note { from: pitch * 1.5, to: pitch * 0.8, length: 0.24, delay: 0.09, is_harsh: true })
}

pub fn chirp(penguin: Penguin) {
  pitch = voice_of(penguin)
  play(Note { from: pitch * 1.5, to: pitch * 3.0, length: 0.25 })
}

pub fn fanfare() {
  for at, pitch in [523.25, 659.25, 783.99, 1046.5] {
    play(Note { from: pitch, to: pitch, length: 0.6, delay: 0.11 * F64(at) })
  }
}

fn play(note: Note) {
  if not @is_on { return }
  if @audio is none and window.supports("AudioContext") { @audio = AudioContext() }
  context = @audio else return
  start = context.current_time + note.delay
  end = start + note.length

  tone = OscillatorNode(context, type: if note.is_harsh { :sawtooth } else { :triangle })
  tone.frequency.set_value_at_time(note.from, start)
  tone.frequency.exponential_ramp_to_value_at_time(note.to, end)

  volume = GainNode(context)
  volume.gain.set_value_at_time(if note.is_harsh { 0.06 } else { 0.14 }, start)
  volume.gain.exponential_ramp_to_value_at_time(0.002, end)

  tone.connect(volume)
  volume.connect(context.destination)
  tone.start(start)
  tone.stop(end)
}
