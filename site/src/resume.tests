// Leaves a ring half played, and comes back to it.
import test_tabs { css, open_tab }
import ./gestures { gaps, give_arc, owners, place_marker }

with test_tabs

test "a half-played ring is still there after a reload, or a look at another nest" {
  tab = open_tab("/")
  place_marker(tab, 1, 6)
  give_arc(tab, 2, "Mabel")
  if each(true, false) {
    tab.reload()
  } else {
    tab.click("Nests")
    tab.click(css("#nest-2"))
    tab.back()
  }

  expect (gaps(tab), owners(tab)) == ([6, 3], "?M")
}
