// The page as a whole.
import test_tabs { css, open_tab }
import ./test_helpers/first_nest {
  first_title, plain_truce, second_title, starred_truce, win_first_nest,
}
import ./test_helpers/gestures {
  advice_in, arc_tag, gaps, give_arc, is_settled, knob, open_nest, owners, pins, pull_marker,
  title_in, your_nests_in,
}
import ./test_helpers/saves {
  first_key, saved_board, saved_marker, saved_progress, saved_record, store_boards, store_debt,
  store_progress, store_record,
}

with test_tabs

test "the first game goes as README.md shows it" {
  tab = open_tab("/")
  expect title_in(tab) == "Nest 1: First Thaw"
  expect tab.texts(css("#goal")) == ["Share every color equally among 2 penguins with 2 cuts"]
  expect tab.texts(css("#penguin-pip .remark")) == ["Squawk! I’m short 3 red and 2 blue."]

  tab.click(knob(1))
  expect advice_in(tab) == "Choose a gap for marker 1."
  tab.click("Cut before pebble 9")

  tab.click(arc_tag(1))
  expect advice_in(tab) == "Give this arc to a penguin, or to the egg to leave it in the nest."
  tab.click("Give the arc to Pip")
  expect tab.texts(css("#penguin-pip .remark")) == ["That’s just my share!"]

  give_arc(tab, 2, "Mabel")
  expect is_settled(tab) and advice_in(tab) == "Truce! Everyone has 3 red and 2 blue. ★ No hints"
}

test "the pebbles are drawn in order, clockwise from the top" {
  tab = open_tab("/")
  for at in 1..=10 {
    color = if at <= 6 { "red" } else { "blue" }
    expect tab.count(css(".pebbles > :nth-child({at}) .pebble-{color}")) == 1
  }

  third = tab.attribute(css(".pebbles > :nth-child(3)"), "transform") else ""
  expect third.starts_with("translate(210.0 ")
}

test "each penguin starts with empty slots for its share, and squawks for all of it" {
  tab = open_tab("/")
  expect tab.texts(css(".remark"))
    == ["Squawk! I’m short 3 red and 2 blue.", "Honk! I’m short 3 red and 2 blue."]
  expect tab.count(css("#penguin-pip .tally-red .slot")) == 3
  expect tab.count(css("#penguin-pip .tally-blue .slot")) == 2
  expect tab.count(css(".slot.filled")) == 0
}

test "a truce leads to the next nest, which starts afresh, and Back returns" {
  tab = open_tab("/")
  expect not tab.is_visible("Next nest")
  win_first_nest(tab)
  tab.click("Next nest")
  expect title_in(tab) == second_title
  expect owners(tab) == "??" and tab.is_disabled("Undo")
  tab.back()
  expect title_in(tab) == first_title
}

test "going Back in the middle of a drag ends the drag" {
  tab = open_tab("/")
  win_first_nest(tab)
  tab.click("Next nest")

  // This is gap 13, which the first nest hasn't got.
  pull_marker(tab, 2, -125.0, -260.0)
  tab.back()
  tab.pointer_up()
  expect gaps(tab) == [0, 3]
}

test "a browser's saved standings, hints, boards and nests all still open" {
  set_time_limit(120s)
  tab = open_tab("/")
  store_progress(tab, saved_progress(["First Thaw"], "helped"))
  store_debt(tab, first_key, "played_on")
  markers = [saved_marker(8, owner: "pip"), saved_marker(3)]
  store_boards(tab, [first_key], saved_board(markers, had_hint: true, pinned_gaps: [3]))
  store_record(tab, "rrbb/2/unaided", saved_record(turn: 1))
  tab.visit("/")
  expect title_in(tab) == second_title
  expect your_nests_in(tab) == ["?ring=rrbb&penguins=2 2 penguins · Gentle ★ No hints"]

  open_nest(tab, 1)
  expect (gaps(tab), owners(tab), pins(tab)) == ([8, 3], "P?", ["2"])
  give_arc(tab, 2, "Mabel")
  expect advice_in(tab) == plain_truce

  tab.click("Start over")
  win_first_nest(tab)
  expect advice_in(tab) == starred_truce
}

test "nothing that's pressed at random breaks the page" {
  set_time_limit(120s)
  open_tab("/?ring=rrrbbbyyy&penguins=3").run_random_steps(80)
}
