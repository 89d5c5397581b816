// The nest that the page chooses, at its plain address or after a bad link.
import test_tabs { BrowserTab, css, open_tab }
import ./gestures { advice_in, gaps, owners, place_marker, win_first_nest }

with test_tabs

const first_title = "Nest 1: First Thaw"
const second_title = "Nest 2: Fool’s Gold"

fn title_in(tab: BrowserTab) -> Text { tab.texts(css("h2")).join("") }

test "after a reload, Back returns to the nest that the page chose, and Forward to the next ring" {
  set_time_limit(120s)
  tab = open_tab(each("/", "/?ring=rrb&penguins=2"))
  win_first_nest(tab)
  (controls, title) = each(("Nests,Find a nest", "A Gentle Nest"), ("Next nest", second_title))
  for control in controls.split(',') { tab.press_in(control, "enter") }
  next_link = tab.address()

  tab.reload()
  tab.back()
  expect (title_in(tab), gaps(tab), owners(tab)) == (first_title, [0, 3], "??")
  tab.forward()
  expect title_in(tab) == title and tab.address() == next_link
}

test "a reload stays on a nest that's being replayed, and a fresh visit goes on to the next" {
  set_time_limit(120s)
  tab = open_tab("/")
  tab.click("Hint")
  win_first_nest(tab)
  tab.click("Start over")
  place_marker(tab, 1, 1)
  tab.reload()
  expect title_in(tab) == first_title and gaps(tab) == [1, 3]

  win_first_nest(tab)
  expect advice_in(tab).ends_with("★ No hints")
  expect title_in(open_tab("/")) == second_title
}
