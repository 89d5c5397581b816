import test_tabs { css, open_tab }

with test_tabs

test "the pebbles are drawn in order, clockwise from the top" {
  tab = open_tab("/")
  for at in 1..=10 {
    color = if at <= 6 { "red" } else { "blue" }
    expect tab.count(css(".pebbles > :nth-child({at}) .pebble-{color}")) == 1
  }

  third = tab.attribute(css(".pebbles > :nth-child(3)"), "transform") else ""
  expect third.starts_with("translate(210.0 ")
}

test "each penguin starts with empty slots for its share, and squawks for all of it" {
  tab = open_tab("/")
  expect tab.texts(css(".remark"))
    == ["Squawk! I’m short 3 red and 2 blue.", "Honk! I’m short 3 red and 2 blue."]
  expect tab.count(css("#penguin-pip .tally-red .slot")) == 3
  expect tab.count(css("#penguin-pip .tally-blue .slot")) == 2
  expect tab.count(css(".slot.filled")) == 0
}
