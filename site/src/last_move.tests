// Only a move changes the board that a ring comes back with, whatever is pressed in any tab.
import test_tabs { BrowserTab, css, open_tab }
import ./gestures {
  advice_in, gaps, give_arc, owners, pins, place_marker, standings_in, win_first_nest,
}

with test_tabs

const first_nest = "/?ring=rrrrrrbbbb&penguins=2"
const truce_without_star = "Truce! Everyone has 3 red and 2 blue."

data Board { gaps: List<Int>, owners: Text = "??", pins: List<Text> = [] }

fn board_in(tab: BrowserTab) -> Board {
  Board { gaps: gaps(tab), owners: owners(tab), pins: pins(tab) }
}

test "Hint in an older tab keeps the later moves, and still costs the star" {
  set_time_limit(120s)
  older = open_tab(first_nest)
  place_marker(older, 1, 1)
  later = open_tab(first_nest)
  place_marker(later, 2, 8)
  later.press_in("Marker 2", "p")
  give_arc(later, 1, "Pip")

  older.click("Hint")
  older.reload()
  expect board_in(older) == Board { gaps: [1, 8], owners: "P?", pins: ["2"] }
  place_marker(older, 1, 3)
  give_arc(older, 2, "Mabel")
  expect advice_in(older) == truce_without_star and standings_in(older)[0] == "✓ Settled"
}

test "Start over at an old truce keeps another tab's board until the next move" {
  set_time_limit(120s)
  older = open_tab(first_nest)
  win_first_nest(older)
  later = open_tab(first_nest)
  place_marker(later, 2, 5)
  later.press_in("Marker 2", "p")
  give_arc(later, 1, "Pip")

  older.click("Start over")
  expect board_in(older) == Board { gaps: [0, 3] }
  later.reload()
  expect board_in(later) == Board { gaps: [0, 5], owners: "P?", pins: ["2"] }

  place_marker(older, 1, 1)
  later.reload()
  expect board_in(later) == Board { gaps: [1, 3] }
}

test "Start over at an old truce keeps the hint that counted against another tab's board" {
  set_time_limit(120s)
  older = open_tab(first_nest)
  older.click("Hint")
  win_first_nest(older)
  later = open_tab(first_nest)
  place_marker(later, 1, 8)
  give_arc(later, 1, "Pip")
  later.click("Hint")

  older.click("Start over")
  later.reload()
  expect board_in(later) == Board { gaps: [8, 3], owners: "P?" }
  give_arc(later, 2, "Mabel")
  expect advice_in(later) == truce_without_star and standings_in(later)[0] == "✓ Settled"
}
