import test_tabs { BrowserTab, css, open_tab }
import ./state/speaker { Note, Speaker }

data SilentSpeaker {}

SilentSpeaker is Speaker {
  fn play(self, _note: Note) {}
}

with test_tabs, Speaker = SilentSpeaker {}

// The notes that a key makes, with "!" for a harsh one and "~" for a soft one.
fn noise_of(tab: BrowserTab, target: Str, key: Str) -> Text {
  before = Speaker.play.calls.size
  tab.press_in(target, key)
  Speaker.play.calls[before..].map(call => if call.args.note.is_harsh { "!" } else { "~" }).join("")
}

test "a shortage squawks, a share chirps and a truce has a fanfare, unless the sound is off" {
  tab = open_tab("/?ring=rrbb&penguins=2")
  presses = each(0, 1, 2)
  for _ in 0..presses { tab.click("Sound") }

  noises = [
    noise_of(tab, "Marker 1", "left"),
    noise_of(tab, "Marker 2", "right"),
    noise_of(tab, css("#arc-2"), "p"),
    noise_of(tab, "Marker 2", "left"),
    noise_of(tab, css("#arc-1"), "m"),
  ]
  expect noises.join(",") == if presses == 1 { ",,,," } else { "~,~,!!,~,~~~~" }
}

test "a pin only clacks, even at a truce, and a pinned marker's arrows are silent" {
  tab = open_tab("/?ring=rr&penguins=2")
  tab.press_in(css("#arc-1"), "p")
  expect noise_of(tab, css("#arc-2"), "m") == "~~~~"
  expect noise_of(tab, "Marker 1", "p") == "~"

  tab.visit("/?ring=rrbb&penguins=2")
  expect [noise_of(tab, "Marker 1", "p"), noise_of(tab, "Marker 1", "left")] == ["~", ""]
}
