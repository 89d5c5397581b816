// The ring that's being built. It's saved in the browser, and is the same in every tab.
import json { Json }
import storage
import extra/undo { History }
import ../rules/building
import ../rules/ring { FlockSize, Ring }

const sample = Ring.parse("rrrbbrbyyrbyrbbyrr", 2) else panic("the sample can't be shared")

data Saved { letters: Text, flock_size: FlockSize }
Saved is Json

fn saved_form(of: Ring) -> Saved { Saved { letters: of.letters(), flock_size: of.flock_size } }

live saved =
  storage.slot("pebble-truce-draft", saved_form(sample), on.outside_change: start_afresh())

var history = History<Ring>.new()

// The first pebble of a swap.
pub var picked: Size? = none

pub live ring = Ring.parse(@saved.value.letters, @saved.value.flock_size) else sample
pub live can_undo = @history.can_undo()
pub live can_redo = @history.can_redo()

pub fn change_to(next: Ring) {
  if next != @ring { @history.record(@ring) }
  save(next)
}

pub fn pick(pebble: Size) {
  if @picked is some(first) {
    change_to(building.swapped(@ring, first, pebble))
  } else {
    @picked = pebble
  }
}

pub fn undo() {
  var earlier = copy @ring
  if @history.undo(edit earlier) { save(earlier) }
}

pub fn redo() {
  var later = copy @ring
  if @history.redo(edit later) { save(later) }
}

fn save(next: Ring) {
  @picked = none
  @saved.set(saved_form(next))
}

// Once another tab has changed the ring, Undo would erase its work, and the picked pebble may be
// gone.
fn start_afresh() {
  @history.clear()
  @picked = none
}
