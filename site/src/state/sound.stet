// The game's noises, which are all synthesized.
import storage
import ../rules/fairness { is_fair }
import ../rules/ring { Penguin }
import ../rules/round { Round, Step }
import ../rules/squawk { mood_of, who_speaks }
import ./speaker { Note, Speaker }

live setting = storage.slot("pebble-truce-sound", true)

pub live is_on = @setting.value

table voice_of(penguin: Penguin) -> F64 {
  :pip   => 520.0
  :mabel => 390.0
  :gus   => 250.0
  :tilly => 680.0
}

pub fn toggle() { @setting.set(not @is_on) }

// Makes the noise for a step that has just been played.
pub fn play_step(before: Round, step: Step, after: Round) {
  if step is :pin(_) | :unpin(_) { return clack() }
  if is_fair(after.division) { return fanfare() }

  penguin = who_speaks(before, step) else return clack()
  match mood_of(after.division, penguin) {
    :short => squawk(penguin)
    :overloaded => clack()
    :content => chirp(penguin)
  }
}

fn clack() { play(Note { from: 900.0, to: 500.0, length: 0.06 }) }

fn squawk(penguin: Penguin) {
  pitch = voice_of(penguin)
  play(Note { from: pitch, to: pitch * 1.4, length: 0.1, is_harsh: true })
  play(Note { from: pitch * 1.5, to: pitch * 0.8, length: 0.24, delay: 0.09, is_harsh: true })
}

fn chirp(penguin: Penguin) {
  pitch = voice_of(penguin)
  play(Note { from: pitch * 1.5, to: pitch * 3.0, length: 0.25 })
}

fn fanfare() {
  for at, pitch in [523.25, 659.25, 783.99, 1046.5] {
    play(Note { from: pitch, to: pitch, length: 0.6, delay: 0.11 * F64(at) })
  }
}

fn play(note: Note) {
  if @is_on { Speaker.play(note) }
}
