// Pins markers, and plays around them.
import test_tabs { css, open_tab, wait }
import ./test_helpers/first_nest { plain_truce, starred_truce }
import ./test_helpers/gestures {
  advice_in, arc_tag, gaps, hand_out, knob, open_nest, owners, pins, place_marker, pull_marker,
  your_nests_in,
}

with test_tabs

test "a marker that's pinned from the bar is moved by no drag, arrow or tap until it's unpinned" {
  tab = open_tab("/")
  tab.click(knob(2))
  expect not tab.is_visible("Unpin")
  tab.click("Pin")
  expect pins(tab) == ["2"] and tab.count(css(".held, .gap, #pin")) == 0
  expect tab.is_focused("Marker 2")

  pull_marker(tab, 2, -290.0, 0.0)
  tab.pointer_up()
  expect gaps(tab) == [0, 3]
  for key in ["left", "right", "up", "down"] {
    tab.press_in("Marker 2", key)
    expect gaps(tab) == [0, 3]
  }

  tab.click(knob(2))
  expect advice_in(tab) == "Marker 2 is pinned." and tab.count(css(".gap")) == 0
  expect not tab.is_visible("Pin")
  tab.click("Unpin")
  expect pins(tab) == [] and tab.count(css(".held, .gap, #pin")) == 0
  tab.press_in("Marker 2", "right")
  expect gaps(tab) == [0, 4]
}

test "the bar offers Pin for a marker that's tapped, and not for an arc or during a drag" {
  tab = open_tab("/")
  tab.click(knob(1))
  expect tab.is_visible("Pin")
  tab.click(arc_tag(1))
  expect not tab.is_visible("Pin")
  pull_marker(tab, 1, 0.0, 290.0)
  expect gaps(tab) == [5, 3] and not tab.is_visible("Pin")
}

test "P pins a marker but gives an arc to Pip, and a pin costs no star and goes with Start over" {
  tab = open_tab("/")
  tab.press_in("Marker 2", "p")
  expect pins(tab) == ["2"] and owners(tab) == "??"
  expect tab.attribute("Marker 2", "aria-valuetext") == "before pebble 4, pinned"

  place_marker(tab, 1, 8)
  hand_out(tab, "pm")
  expect advice_in(tab) == starred_truce
  expect pins(tab) == ["2"]

  tab.click("Start over")
  expect gaps(tab) == [0, 3] and pins(tab) == [] and tab.is_disabled("Undo")
}

test "a capital P pins too, but not Ctrl and P, nor a P that's held down" {
  tab = open_tab("/")
  for keys in ["ctrl+p", "meta+p", "alt+p", "m"] {
    tab.press_in("Marker 1", keys)
    expect pins(tab) == []
  }

  tab.press("shift+p")
  expect pins(tab) == ["1"]
  tab.key_down("p")
  tab.key_repeat("p")
  expect pins(tab) == []
}

test "a pinned marker stays put while it's dragged, and says why" {
  tab = open_tab("/")
  tab.press_in("Marker 2", "p")
  before = tab.attribute(css("#marker-2"), "style")
  pull_marker(tab, 2, -290.0, 0.0)
  wait(1s)
  expect gaps(tab) == [0, 3] and tab.attribute(css("#marker-2"), "style") == before
  expect advice_in(tab) == "Marker 2 is pinned." and tab.count(css(".gap")) == 0

  tab.pointer_up()
  expect gaps(tab) == [0, 3] and tab.count(css(".held")) == 0
}

test "P in the middle of a drag ends the drag, and pins the marker where it was" {
  tab = open_tab("/")
  pull_marker(tab, 2, -290.0, 0.0)
  tab.press("p")
  tab.point_at(css("#board"), 0.0, 290.0)
  tab.pointer_up()
  expect gaps(tab) == [0, 3] and pins(tab) == ["2"]
}

test "a marker hops over a pinned one, whose arcs are given out as usual" {
  tab = open_tab("/")
  open_nest(tab, 3)
  expect gaps(tab) == [0, 3, 6]
  hand_out(tab, "pmg")
  tab.press_in("Marker 2", "p")
  expect owners(tab) == "PMG"

  place_marker(tab, 1, 4)
  expect gaps(tab) == [4, 3, 6] and pins(tab) == ["2"] and owners(tab) == "MMG"
  tab.press_in(css("#arc-2"), "p")
  expect owners(tab) == "MPG"
}

test "a hint moves the marker that isn't pinned" {
  tab = open_tab("/?ring=rbrbrbrbrbrb&penguins=2")
  expect gaps(tab) == [0, 4]
  tab.press_in("Marker 1", "p")
  tab.click("Hint")
  expect advice_in(tab) == "Hint: move marker 2 to the glowing gap."
  expect tab.attribute(css(".hinted-gap"), "aria-label") == "Move marker 2 before pebble 7"

  tab.press_in("Marker 1", "p")
  tab.press_in("Marker 2", "p")
  tab.click("Hint")
  expect advice_in(tab) == "Hint: move marker 1 to the glowing gap."
  expect tab.attribute(css(".hinted-gap"), "aria-label") == "Move marker 1 before pebble 11"
}

test "a hint says when a pin rules out a truce, leaves it in, and costs the star" {
  tab = open_tab("/")
  for marker in ["Marker 1", "Marker 2"] { tab.press_in(marker, "p") }
  tab.click("Hint")
  expect advice_in(tab) == "Hint: no truce keeps all your pins. Unpin marker 1."
  expect tab.attribute(css(".hinted"), "id") == "marker-1"
  expect pins(tab) == ["1", "2"] and tab.count(css(".hinted-gap")) == 0

  tab.press_in("Marker 1", "p")
  place_marker(tab, 1, 8)
  hand_out(tab, "pm")
  expect advice_in(tab) == plain_truce
}

test "a hint and its gap give way while a pinned marker is held" {
  tab = open_tab("/")
  tab.press_in("Marker 2", "p")
  tab.click("Hint")
  tab.click(knob(2))
  expect advice_in(tab) == "Marker 2 is pinned." and tab.count(css(".gap, .hinted-gap")) == 0
  tab.click(knob(2))
  expect advice_in(tab) == "Hint: move marker 1 to the glowing gap."
  expect tab.count(css(".hinted-gap")) == 1
}

test "Undo, Redo and a reload keep track of a pin, and Start over takes it out" {
  tab = open_tab("/")
  place_marker(tab, 1, 1)
  tab.press_in("Marker 1", "p")
  tab.click("Undo")
  expect gaps(tab) == [1, 3] and pins(tab) == []
  tab.click("Undo")
  expect gaps(tab) == [0, 3]

  for _ in 0..2 { tab.click("Redo") }
  tab.reload()
  expect gaps(tab) == [1, 3] and pins(tab) == ["1"]
  tab.click("Start over")
  expect gaps(tab) == [0, 3] and pins(tab) == []
  tab.click("Undo")
  expect gaps(tab) == [1, 3] and pins(tab) == ["1"]
}

test "a pin alone makes a ring half played and lists it, and is in no other ring or link" {
  link = "?ring=rrbb&penguins=2"
  tab = open_tab("/{link}")
  expect tab.is_disabled("Start over")
  tab.press_in("Marker 2", "p")
  expect tab.is_enabled("Start over")
  expect your_nests_in(tab) == ["{link} 2 penguins · Gentle In dispute"]
  expect tab.address() == "/{link}" and pins(open_tab(tab.address(), browser: "friend")) == []

  open_nest(tab, 1)
  expect pins(tab) == []
  tab.click("Nests")
  tab.click(css("#yours a"))
  expect gaps(tab) == [0, 1] and pins(tab) == ["2"]
}

test "Help explains pins" {
  tab = open_tab("/")
  tab.click("Help")
  expect tab.has_text(css("#pins"), "If you’re sure of a marker, tap it and press Pin.")
  expect tab.has_text(css("dialog"), "press P to pin or unpin it")
}
