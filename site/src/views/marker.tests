import test_tabs { css, open_tab, wait }
import ../test_helpers/gestures {
  advice_in, gaps, give_arc, knob, place_marker, pull_marker, your_nests_in,
}

with test_tabs

test "a marker is dragged to the gap nearest the pointer, and is drawn there" {
  tab = open_tab("/")
  expect gaps(tab) == [0, 3]
  pull_marker(tab, 1, 20.0, 290.0)
  tab.pointer_up()
  expect gaps(tab) == [5, 3]
  expect tab.count(css(".held")) == 0

  wait(1s)
  (board, moved) = (tab.bounding_box(css("#board")), tab.bounding_box(knob(1)))
  expect (moved.x + moved.width / 2.0 - board.x - board.width / 2.0).abs() < 2.0
  expect moved.y > board.y + board.height * 0.9
}

test "a marker that's dropped on another lands beside it" {
  tab = open_tab("/")
  pull_marker(tab, 2, -5.0, -290.0)
  tab.pointer_up()
  expect gaps(tab) == [0, 9]
}

test "Escape puts back a marker that's being dragged" {
  tab = open_tab("/")
  pull_marker(tab, 1, 0.0, 290.0)
  expect gaps(tab) == [5, 3]
  tab.press("escape")
  tab.pointer_up()
  expect gaps(tab) == [0, 3]
}

test "a finger drags a marker, unless it's interrupted" {
  tab = open_tab("/")
  is_interrupted = each(false, true)
  tab.finger_down(css("#board"), 0.0, -300.0)
  tab.finger_move(css("#board"), 0.0, 290.0)
  if is_interrupted { tab.cancel_touch() } else { tab.finger_up() }
  expect gaps(tab) == if is_interrupted { [0, 3] } else { [5, 3] }
}

test "a marker can be tapped, and then its new gap" {
  tab = open_tab("/")
  tab.click(knob(2))
  expect tab.count(css(".gap")) == 8
  tab.click(knob(2))
  expect tab.count(css(".gap")) == 0
  place_marker(tab, 2, 7)
  expect gaps(tab) == [0, 7]
}

test "the arrow keys move a marker across the top and over its neighbor" {
  tab = open_tab("/")
  tab.press_in("Marker 1", "left")
  expect gaps(tab) == [9, 3]
  for _ in 0..4 { tab.press("right") }
  expect gaps(tab) == [4, 3]
}

test "a second finger doesn't take over a drag" {
  tab = open_tab("/")
  tab.finger_down(css("#board"), 0.0, -300.0)
  tab.finger_move(css("#board"), 0.0, 290.0)
  tab.finger_down(css("#board"), 285.0, 93.0, finger: 2)
  tab.finger_move(css("#board"), -285.0, 93.0, finger: 2)
  tab.finger_up(finger: 2)
  tab.finger_up()
  expect gaps(tab) == [5, 3] and tab.count(css(".held")) == 0
}

test "on a ring with no free gap, no key or drag is a move, and a hint only gives out arcs" {
  tab = open_tab("/?ring=rr&penguins=2")
  for key in ["right", "left"] {
    tab.press_in("Marker 1", key)
    expect gaps(tab) == [0, 1]
  }

  pull_marker(tab, 1, 0.0, 250.0)
  expect tab.count(css(".marker.held")) == 1
  tab.pointer_up()
  expect gaps(tab) == [0, 1] and tab.is_disabled("Undo") and tab.is_disabled("Start over")
  expect your_nests_in(tab) == []

  give_arc(tab, 1, "Pip")
  tab.click("Hint")
  expect advice_in(tab) == "Hint: your cuts will work. Give the arc after marker 2 to Mabel."
}
