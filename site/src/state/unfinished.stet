// The rings that have been left half played. These are saved in the browser.
import json { Json }
import storage
import ../rules/division { Division, Marker }
import ../rules/ring { Ring }

// A hint is saved with the markers that it helped to place, so that it still costs the star.
pub data Attempt { markers: List<Marker>, had_hint: Bool, pinned_gaps: List<Size> = [] }
Attempt is Json

live saved = storage.slot("pebble-truce-unfinished", Map<Text, Attempt>())

pub live rings = @saved.value.keys().filter_map(key => Ring.from_key(key))

pub fn attempt_at(ring: Ring) -> Attempt? { @saved.value.get(ring.key()) }

pub fn keep(ring: Ring, attempt: Attempt) { @saved.change(it => it[ring.key()] = attempt) }

// The saved board may be another tab's, so it stays as it is. If there's none, the hint is saved
// with the start, so that a reload doesn't take it from this try.
pub fn note_hint(start: Division) {
  at_start = Attempt { markers: start.markers, had_hint: false }
  @saved.change(it => it.get_or_insert(start.ring.key(), at_start).had_hint = true)
}

pub fn forget(ring: Ring) { _ = @saved.change(it => it.swap_remove(ring.key())) }
