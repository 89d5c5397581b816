// The game's noises, which are all synthesized.
import storage
import ../rules/ring { Penguin }
import ./speaker { Note, Speaker }

live setting = storage.slot("pebble-truce-sound", true)

pub live is_on = @setting.value

table voice_of(penguin: Penguin) -> F64 {
  :pip   => 520.0
  :mabel => 390.0
  :gus   => 250.0
  :tilly => 680.0
}

pub fn toggle() { @setting.set(not @is_on) }

pub fn clack() { play(Note { from: 900.0, to: 500.0, length: 0.06 }) }

pub fn squawk(penguin: Penguin) {
  pitch = voice_of(penguin)
  play(Note { from: pitch, to: pitch * 1.4, length: 0.1, is_harsh: true })
  play(Note { from: pitch * 1.5, to: pitch * 0.8, length: 0.24, delay: 0.09, is_harsh: true })
}

pub fn chirp(penguin: Penguin) {
  pitch = voice_of(penguin)
  play(Note { from: pitch * 1.5, to: pitch * 3.0, length: 0.25 })
}

pub fn fanfare() {
  for at, pitch in [523.25, 659.25, 783.99, 1046.5] {
    play(Note { from: pitch, to: pitch, length: 0.6, delay: 0.11 * F64(at) })
  }
}

fn play(note: Note) {
  if @is_on { Speaker.play(note) }
}
