// What the page saves in the browser. Each key and form is spelled out here, and not taken from the
// page's own types, so that a change that would lose old saves fails a test.
import test_tabs { BrowserTab }
import ../rules/nests

const progress_key = "pebble-truce-progress"

pub const first_key = "rrrrrrbbbb/2"

// A JSON object that has the same value under each of these names.
fn object_of(names: [Str], value: Str) -> Text {
  "\{{names.map(name => "\"{name}\":{value}").join(",")}\}"
}

// The twelve's standings, such as "helped", go by the nests' titles.
pub fn saved_progress(titles: [Str], standing: Str) -> Text {
  "\{\"standings\":{object_of(titles, "\"{standing}\"")}\}"
}

pub fn store_progress(tab: BrowserTab, progress: Str?) { tab.store(:local, progress_key, progress) }

pub fn stored_progress(tab: BrowserTab) -> Text? { tab.stored(:local, progress_key) }

// Settles this many of the twelve, from the first, as if with hints.
pub fn store_settled(tab: BrowserTab, count: Size) {
  store_progress(tab, saved_progress(nests.all[..count].map(nest => nest.title[..]), "helped"))
}

pub fn store_debt(tab: BrowserTab, ring_key: Str, debt: Str, is_heard: Bool = true) {
  tab.store(:local, "pebble-truce-hints", object_of([ring_key], "\"{debt}\""), is_heard: is_heard)
}

pub fn saved_marker(gap: Int, owner: Str? = none) -> Text {
  if owner is some(name) { "\{\"gap\":{gap},\"owner\":\"{name}\"\}" } else { "\{\"gap\":{gap}\}" }
}

// With no pins, it's as the page saved a board before there were any.
pub fn saved_board(markers: [Text], had_hint: Bool = false, pinned_gaps: [Int] = []) -> Text {
  var fields = "\"markers\":[{markers.join(",")}],\"had_hint\":{had_hint}"
  if not pinned_gaps.is_empty() {
    fields.add(",\"pinned_gaps\":[{pinned_gaps.map(gap => "{gap}").join(",")}]")
  }

  "\{{fields}\}"
}

// Leaves just these rings half played, each with the same board.
pub fn store_boards(tab: BrowserTab, ring_keys: [Str], board: Str) {
  tab.store(:local, "pebble-truce-unfinished", object_of(ring_keys, board))
}

// What's saved of a Gentle ring in Your nests.
pub fn saved_record(turn: Int? = none) -> Text {
  turn_field = if turn is some(number) { "\"turn\":{number}," } else { "" }
  "\{{turn_field}\"grade\":\"gentle\"\}"
}

// The name is a ring's key and a standing, as in "rrbb/2/unaided".
pub fn store_record(tab: BrowserTab, name: Str, record: Str, is_heard: Bool = true) {
  tab.store(:local, "pebble-truce-yours/{name}", record, is_heard: is_heard)
}

pub fn saved_draft(letters: Str, flock_size: Int) -> Text {
  "\{\"letters\":\"{letters}\",\"flock_size\":{flock_size}\}"
}

pub fn store_draft(tab: BrowserTab, draft: Str?) { tab.store(:local, "pebble-truce-draft", draft) }
