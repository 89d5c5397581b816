// Where the notes go. It's a port so that a test can listen.
import browser

// A note that slides from one pitch to another. Pitches are in hertz, and times in seconds.
pub data Note { from: F64, to: F64, length: F64, delay: F64 = 0.0, is_harsh: Bool = false }

pub port Speaker {
  play(note: Note)
}

pub data BrowserSpeaker {}

pub BrowserSpeaker is Speaker {
  fn play(self, note: Note) { synthesize(note) }
}

// A browser allows sound only after a click or a key press, so this is made for the first noise.
var audio: AudioContext? = none

fn synthesize(note: Note) {
  if @audio is none and window.supports("AudioContext") { @audio = AudioContext() }
  context = @audio else return
  start = context.current_time + note.delay
  end = start + note.length

  tone = OscillatorNode(context, type: if note.is_harsh { :sawtooth } else { :triangle })
  tone.frequency.set_value_at_time(note.from, start)
  tone.frequency.exponential_ramp_to_value_at_time(note.to, end)

  volume = GainNode(context)
  volume.gain.set_value_at_time(if note.is_harsh { 0.06 } else { 0.14 }, start)
  volume.gain.exponential_ramp_to_value_at_time(0.002, end)

  tone.connect(volume)
  volume.connect(context.destination)
  tone.start(start)
  tone.stop(end)
}
