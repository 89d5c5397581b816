// The rings that have been left half played. These are saved in the browser.
import json { Json }
import storage
import ../rules/division { Division, Marker }
import ../rules/ring { Ring }
import ../rules/round { Round }

// The board of a ring's last move, and whether a hint in any tab counts against it. rules/star.stet
// says why that's saved here as well as in the ring's debt.
data Attempt { markers: List<Marker>, had_hint: Bool, pinned_gaps: List<Size> = [] }
Attempt is Json

live saved = storage.slot("pebble-truce-unfinished", Map<Text, Attempt>())

pub live rings = @saved.value.keys().filter_map(key => Ring.from_key(key))

// The round as it was left, or its start if there's no board to come back to.
pub fn resume(start: Round) -> Round { saved_round(start) else start }

// Whether a hint counted against the board that `resume` gives.
pub fn had_hint(start: Round) -> Bool {
  saved_round(start) is not none and attempt_at(start.puzzle.ring)?.had_hint == true
}

// It's none unless the saved markers fit the ring and its allowance.
fn saved_round(start: Round) -> Round? {
  attempt = try attempt_at(start.puzzle.ring)
  start.with_markers(attempt.markers)?.with_pins(attempt.pinned_gaps)
}

fn attempt_at(ring: Ring) -> Attempt? { @saved.value.get(ring.key()) }

pub fn keep(round: Round, had_hint: Bool) {
  attempt = Attempt { markers: round.division.markers, had_hint, pinned_gaps: round.pins.keys() }
  @saved.change(it => it[round.puzzle.ring.key()] = attempt)
}

// The saved board may be another tab's, so it stays as it is. If there's none, the hint is saved
// with the start, so that a reload doesn't take it from this try.
pub fn mark_hinted(start: Division) {
  at_start = Attempt { markers: start.markers, had_hint: false }
  @saved.change(it => it.get_or_insert(start.ring.key(), at_start).had_hint = true)
}

pub fn forget(ring: Ring) { _ = @saved.change(it => it.swap_remove(ring.key())) }
