import test_tabs { css, open_tab }
import ../test_helpers/gestures { arc_tag, carry_arc, give_arc, owners, place_marker, pull_marker }

with test_tabs

test "an arc that's dragged to a penguin fills its slots, and the extras are counted" {
  tab = open_tab("/")
  carry_arc(tab, 2, "#penguin-mabel")
  expect tab.count(css(".carried .pebble-red")) == 3
  expect tab.count(css(".carried .pebble-blue")) == 4
  tab.pointer_up()

  expect owners(tab) == "?M" and tab.count(css(".carried")) == 0
  expect tab.name_of(css("#arc-2")) == "Arc 2, Mabel’s: 3 red and 4 blue"
  expect tab.texts(css("#penguin-mabel .remark")) == ["Oops. I have 2 blue too many."]
  expect tab.count(css("#penguin-mabel .filled")) == 5
  expect tab.texts(css("#penguin-mabel .tally-blue .extra")) == ["+2"]
  expect tab.count(css("#penguin-pip .filled")) == 0
}

test "an arc can be dragged to each of four penguins" {
  tab = open_tab("/?ring=rrrrbbbb&penguins=4")
  for (name, initial) in [("pip", "P"), ("mabel", "M"), ("gus", "G"), ("tilly", "T")] {
    carry_arc(tab, 1, "#penguin-{name}")
    tab.pointer_up()
    expect owners(tab) == "{initial}?????"
  }
}

test "an arc that's dropped on the ice, or let go with Escape, stays with its owner" {
  tab = open_tab("/")
  give_arc(tab, 1, "Pip")
  carry_arc(tab, 1, "#penguin-mabel")
  expect owners(tab) == "M?"
  if each(true, false) { tab.point_at(css("h1"), 5.0, 5.0) } else { tab.press("escape") }
  tab.pointer_up()
  expect owners(tab) == "P?" and tab.count(css(".held")) == 0
}

test "the egg takes an arc back, by a drag or by a tap" {
  tab = open_tab("/")
  give_arc(tab, 1, "Pip")
  give_arc(tab, 2, "Pip")
  tab.drag(arc_tag(1), css("#egg"))
  expect owners(tab) == "?P"
  tab.click(arc_tag(2))
  tab.click(css("#egg"))
  expect owners(tab) == "??"
}

test "a finger can tap an arc and then a penguin" {
  tab = open_tab("/")
  tab.tap(arc_tag(1))
  tab.tap("Give the arc to Mabel")
  expect owners(tab) == "M?"
}

test "an initial gives an arc to that penguin, if it's at this nest" {
  tab = open_tab("/")
  tab.press_in(css("#arc-1"), "m")
  tab.press("g")
  tab.press("ctrl+p")
  expect owners(tab) == "M?"
  tab.press("backspace")
  expect owners(tab) == "??"
}

test "the penguins keep count while a marker is still being dragged" {
  tab = open_tab("/")
  give_arc(tab, 1, "Pip")
  expect tab.texts(css("#penguin-pip .remark")) == ["Squawk! I’m short 2 blue."]
  pull_marker(tab, 1, -170.0, -240.0)
  expect tab.texts(css("#penguin-pip .remark")) == ["Squawk! I’m short 1 blue."]
  expect tab.count(css("#penguin-pip .tally-blue .filled")) == 1
}

test "an arc's band lies under just its own pebbles" {
  tab = open_tab("/")
  place_marker(tab, 1, 7)
  expect tab.attribute(css("#arc-1 .band"), "d") == "M -210.0 0.0 A 210 210 0 1 1 210.0 0.4"
}

test "an arc wears its owner's color and a tag at its middle, and the owner looks as it feels" {
  tab = open_tab("/")
  give_arc(tab, 2, "Mabel")
  expect tab.attribute(css(".arc.owner-mabel"), "id") == "arc-2"
  expect tab.attribute(css("#arc-2 .tag"), "transform") == "translate(-109.2 79.4)"
  expect tab.name_of(css("#penguin-mabel .tally-blue")) == "4 of 2 blue"
  expect tab.count(css("#penguin-mabel .mood-overloaded")) == 1
  expect tab.count(css("#penguin-pip .mood-short")) == 1
}

test "the arc that a hint names still shows when it has the keyboard's focus" {
  tab = open_tab("/")
  place_marker(tab, 1, 8)
  tab.press_in(css("#arc-2"), "h")
  tab.press("shift+tab")
  expect tab.is_focused(css(".arc.hinted"))
  expect tab.is_visible(css("#arc-1 .focus-ring")) and not tab.is_visible(css("#arc-2 .focus-ring"))
}

test "just the arc that has the keyboard's focus shows it, whoever has it and whether it's held" {
  tab = open_tab("/?ring=rrbb&penguins=2")
  tab.press_in("Marker 1", "left")
  tab.press("shift+tab")
  for key in ["h", "enter", "p", "h", "enter", "escape", "delete"] {
    tab.press(key)
    for (shift, arc) in [("shift+", 1), ("", 2)] {
      tab.press("{shift}tab")
      expect [1, 2].filter(it => tab.is_visible(css("#arc-{it} .focus-ring"))) == [arc]
    }
  }
}
