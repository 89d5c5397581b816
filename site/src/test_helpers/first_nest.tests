// Most page tests play nest 1. It's six red pebbles and then four blue, so it has to be cut at gaps
// 3 and 8. Its markers start at gaps 0 and 3.
import test_tabs { BrowserTab }
import ./gestures { gaps, give_arc, hand_out, place_marker }

pub const first_link = "/?ring=rrrrrrbbbb&penguins=2"
pub const first_title = "Nest 1: First Thaw"
pub const second_title = "Nest 2: Fool’s Gold"
pub const plain_truce = "Truce! Everyone has 3 red and 2 blue."
pub const starred_truce = "{plain_truce} ★ No hints"

pub fn win_first_nest(tab: BrowserTab) {
  place_marker(tab, 1, 8)
  give_arc(tab, 1, "Pip")
  give_arc(tab, 2, "Mabel")
}

// This works wherever marker 1 is, even if it's already in place.
pub fn win_first_nest_by_keys(tab: BrowserTab) {
  while gaps(tab)[0] != 8 { tab.press_in("Marker 1", "left") }
  hand_out(tab, "pm")
}
