// Leaves a ring half played, and comes back to it.
import test_tabs { open_tab }
import ./test_helpers/gestures { gaps, give_arc, open_nest, owners, place_marker }
import ./test_helpers/saves { first_key, saved_board, saved_marker, store_boards }

with test_tabs

test "a half-played ring is still there after a reload, or a look at another nest" {
  tab = open_tab("/")
  place_marker(tab, 1, 6)
  give_arc(tab, 2, "Mabel")
  if each(true, false) {
    tab.reload()
  } else {
    open_nest(tab, 2)
    tab.back()
  }

  expect (gaps(tab), owners(tab)) == ([6, 3], "?M")
}

test "Undo, Redo and Start over are saved too" {
  tab = open_tab("/")
  place_marker(tab, 1, 6)
  place_marker(tab, 1, 7)
  (buttons, gap) = each(("Undo", 6), ("Undo,Redo", 7), ("Start over", 0))
  for button in buttons.split(',') { tab.click(button) }
  tab.reload()
  expect gaps(tab) == [gap, 3]
}

test "a second tab that plays nothing on a ring doesn't erase the first tab's work on it" {
  (first, second) = (open_tab("/"), open_tab("/"))
  place_marker(first, 1, 6)
  expect gaps(second) == [0, 3]
  for key in ["h", "ctrl+z", "ctrl+shift+z"] { second.press(key) }
  second.visit("/?ring=rrbb&penguins=2")
  place_marker(second, 1, 3)
  first.reload()
  expect gaps(first) == [6, 3]
}

test "saved markers are used only if they fit the ring and its allowance" {
  tab = open_tab("/")
  (board, wanted) = each(
    (saved_board([saved_marker(9), saved_marker(4, owner: "pip")]), [9, 4]),
    (saved_board([saved_marker(9), saved_marker(4, owner: "gus")]), [0, 3]),
    (saved_board([saved_marker(10), saved_marker(4)]), [0, 3]),
    (saved_board([saved_marker(4), saved_marker(4)]), [0, 3]),
    (saved_board([saved_marker(9), saved_marker(4), saved_marker(5)]), [0, 3]),
    (saved_board([`{"gap":-1`]), [0, 3]),
  )
  store_boards(tab, [first_key], board)
  tab.reload()
  expect gaps(tab) == wanted
}

test "a ring that was left in one tab goes on in another that was already open" {
  (first, second) = (open_tab("/"), open_tab("/?ring=rrbb&penguins=2"))
  place_marker(first, 1, 6)
  place_marker(second, 1, 3)
  open_nest(second, 1)
  expect gaps(second) == [6, 3]
}
