// Only a move changes the board that a ring comes back with, whatever is pressed in any tab.
import test_tabs { BrowserTab, open_tab }
import ./test_helpers/first_nest { first_link, win_first_nest, win_first_nest_by_keys }
import ./test_helpers/gestures {
  Board, board_in, give_arc, is_settled, open_nest_by_keys, place_marker,
}

with test_tabs

test "Start over at an old truce keeps another tab's board until the next move" {
  set_time_limit(120s)
  older = open_tab(first_link)
  win_first_nest(older)
  later = open_tab(first_link)
  place_marker(later, 2, 5)
  later.press_in("Marker 2", "p")
  give_arc(later, 1, "Pip")

  older.click("Start over")
  expect board_in(older) == Board { gaps: [0, 3] }
  later.reload()
  expect board_in(later) == Board { gaps: [0, 5], owners: "P?", pins: ["2"] }

  place_marker(older, 1, 1)
  later.reload()
  expect board_in(later) == Board { gaps: [1, 3] }
}

// The rest leaves two tabs in each pair of states, and presses all that isn't a move in the older.

const start = Board { gaps: [0, 3] }

type State = half_played | back_at_start | settled

fn play_until(tab: BrowserTab, state: State) {
  if state != :settled {
    tab.press_in("Marker 1", "right")
    tab.press_in("Marker 1", "p")
    if state == :back_at_start { tab.press_in("Start over", "enter") }
    return
  }

  win_first_nest_by_keys(tab)
}

// These are pressed in this order, so Hint comes both before a new try and in one.
type Press = hint | same_nest | new_try | hint_again | other_nest | reload

fn press(tab: BrowserTab, what: Press) {
  match what {
    :hint | :hint_again => tab.press_in("Marker 1", "h")
    :new_try => if is_settled(tab) { tab.press_in("Start over", "enter") }
    :same_nest => open_nest_by_keys(tab, 1)
    :other_nest => {
      open_nest_by_keys(tab, 2)
      for key in ["left", "h"] { tab.press_in("Marker 1", key) }
      tab.back()
    }
    :reload => tab.reload()
  }
}

test "whatever else is pressed in an older tab, a ring comes back with the board of its last move" {
  set_time_limit(120s)
  (older, later) = (open_tab(first_link), open_tab(first_link))
  older.press_in("Sound", "enter")
  play_until(older, each(State.all))
  play_until(later, each(State.all))
  kept = if is_settled(later) { start } else { board_in(later) }
  for what in Press.all {
    press(older, what)
    later.reload()
    expect board_in(later) == kept
  }
}
