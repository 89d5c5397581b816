// When a hint costs the star, and when it's forgiven.
import test_tabs { css, open_tab }
import ./gestures { give_arc, open_nest, place_marker, standings_in, win_first_nest }

with test_tabs

const first_nest = "/?ring=rrrrrrbbbb&penguins=2"
const settled = "✓ Settled"
const starred = "★ No hints"

test "a hint before any move still counts after a reload, or a look at another nest" {
  tab = open_tab(first_nest)
  tab.click("Hint")
  if each(true, false) {
    tab.reload()
  } else {
    open_nest(tab, 2)
    tab.back()
  }

  win_first_nest(tab)
  expect standings_in(tab)[0] == settled
}

test "a hint still counts after Start over and a reload" {
  tab = open_tab(first_nest)
  tab.click("Hint")
  place_marker(tab, 1, 8)
  tab.click("Start over")
  tab.reload()
  win_first_nest(tab)
  expect standings_in(tab)[0] == settled
}

test "a hint counts in another tab that already had the ring open" {
  (first, second) = (open_tab(first_nest), open_tab(first_nest))
  first.click("Hint")
  win_first_nest(second)
  expect standings_in(first)[0] == settled and standings_in(second)[0] == settled
}

test "Undo after a truce goes on with the same try, and Start over begins a new one" {
  tab = open_tab(first_nest)
  tab.click("Hint")
  win_first_nest(tab)
  tab.click("Undo")
  tab.reload()
  give_arc(tab, 2, "Mabel")
  expect standings_in(tab)[0] == settled

  tab.click("Start over")
  expect tab.is_disabled("Undo") and tab.is_disabled("Redo")
  win_first_nest(tab)
  expect standings_in(tab)[0] == starred
}

test "a hint costs only its own ring the star, until that's left settled and opened again" {
  tab = open_tab(first_nest)
  tab.click("Hint")
  open_nest(tab, 2)
  place_marker(tab, 1, 2)
  place_marker(tab, 2, 9)
  give_arc(tab, 1, "Pip")
  give_arc(tab, 2, "Mabel")
  expect standings_in(tab)[1] == starred

  open_nest(tab, 1)
  win_first_nest(tab)
  expect standings_in(tab)[0] == settled

  open_nest(tab, 2)
  open_nest(tab, 1)
  win_first_nest(tab)
  expect standings_in(tab)[0] == starred
}
