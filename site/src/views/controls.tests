import test_tabs { css, open_tab }
import ../test_helpers/first_nest { starred_truce }
import ../test_helpers/gestures {
  advice_in, gaps, give_arc, owners, place_marker, pull_marker, settle_by_hints,
}

with test_tabs

test "the egg hatches when the division is fair, and not when it's merely all handed out" {
  tab = open_tab("/")
  give_arc(tab, 1, "Pip")
  give_arc(tab, 2, "Mabel")
  expect advice_in(tab).starts_with("It’s all handed out, but not fairly.")
  expect tab.count(css(".chick")) == 0

  place_marker(tab, 1, 8)
  expect advice_in(tab) == starred_truce
  expect tab.count(css(".chick")) == 1 and tab.count(css(".dancing")) == 2
}

test "the hints lead to a truce, and each goes away once something is played" {
  tab = open_tab("/")
  tab.click("Hint")
  expect advice_in(tab) == "Hint: move marker 1 to the glowing gap."
  expect tab.attribute(css(".hinted-gap"), "transform") == "rotate(288) translate(0 -300)"
  expect tab.attribute(css(".marker.hinted"), "id") == "marker-1"
  tab.click(css(".hinted-gap text"))
  expect gaps(tab) == [8, 3] and tab.count(css(".hinted, .hinted-gap")) == 0

  give_arc(tab, 1, "Mabel")
  tab.press("h")
  expect advice_in(tab) == "Hint: your cuts will work. Give the arc after marker 2 to Pip."
  expect tab.attribute(css(".arc.hinted"), "id") == "arc-2"
}

test "the hints settle the hardest nest" {
  set_time_limit(120s)
  tab = open_tab("/?ring=rryryyyrbryybryrbrrbbrbybrrb&penguins=4")
  expect advice_in(tab).ends_with("Someone will need more than one.")
  expect settle_by_hints(tab) <= 14
  tab.press("h")
  expect advice_in(tab) == "Truce! Everyone has 3 red, 2 blue and 2 gold."
  expect tab.count(css(".slot.filled")) == 28 and tab.count(css(".marker")) == 7
}

test "the keyboard alone takes an arc back to the egg, and follows a hint to its gap" {
  tab = open_tab("/")
  tab.press_in(css("#arc-1"), "p")
  tab.press("space")
  expect owners(tab) == "P?"
  expect advice_in(tab) == "Give this arc to a penguin, or to the egg to leave it in the nest."
  tab.press_in(css("#egg"), "enter")
  expect owners(tab) == "??"

  tab.press_in("Hint", "enter")
  tab.press_in(css(".hinted-gap"), "space")
  expect gaps(tab) == [8, 3] and tab.is_focused("Marker 1")
}

test "a marker that's held goes where it's sent, even to a gap that glows for another" {
  tab = open_tab("/")
  tab.click("Hint")
  place_marker(tab, 2, 8)
  expect gaps(tab) == [0, 8]
}

test "Undo and Redo go a step at a time, and Start over can be undone too" {
  tab = open_tab("/")
  place_marker(tab, 1, 6)
  give_arc(tab, 1, "Pip")
  tab.click("Start over")
  expect (gaps(tab), owners(tab)) == ([0, 3], "??")
  tab.click("Undo")
  expect (gaps(tab), owners(tab)) == ([6, 3], "P?")
  tab.press("ctrl+z")
  expect (gaps(tab), owners(tab)) == ([6, 3], "??")
  tab.click("Redo")
  expect owners(tab) == "P?"
}

test "a marker that's dragged back to where it was leaves nothing to undo" {
  tab = open_tab("/")
  pull_marker(tab, 1, 0.0, 290.0)
  tab.point_at(css("#board"), 0.0, -290.0)
  tab.pointer_up()
  expect tab.is_disabled("Undo")
}

test "an undo in the middle of a drag ends the drag" {
  tab = open_tab("/")
  place_marker(tab, 2, 2)
  pull_marker(tab, 1, 0.0, 290.0)
  tab.press("ctrl+z")
  tab.point_at(css("#board"), -290.0, 0.0)
  tab.pointer_up()
  expect gaps(tab) == [0, 3]
}

test "a redo in the middle of a drag ends the drag, and takes a hint away" {
  tab = open_tab("/")
  place_marker(tab, 2, 2)
  tab.click("Undo")
  tab.click("Hint")
  pull_marker(tab, 1, 0.0, 290.0)
  expect tab.count(css(".hinted-gap")) == 1
  tab.press("ctrl+shift+z")
  tab.point_at(css("#board"), -290.0, 0.0)
  tab.pointer_up()
  expect gaps(tab) == [0, 2] and tab.count(css(".hinted-gap")) == 0
}
