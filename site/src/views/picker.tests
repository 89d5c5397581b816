import test_tabs { css, open_tab }
import ../rules/nests
import ../test_helpers/first_nest { starred_truce, win_first_nest }
import ../test_helpers/gestures {
  advice_in, gaps, give_arc, open_nest, place_marker, standings_in, title_in,
}
import ../test_helpers/saves { store_progress }

with test_tabs

test "any nest can be chosen" {
  tab = open_tab("/")
  open_nest(tab, 7)
  expect tab.count(css("dialog")) == 0
  expect title_in(tab) == "Nest 7: Tilly Wants Hers"
  expect tab.count(css(".claimant")) == 4 and tab.count(css(".marker")) == 5
}

test "each nest's link opens that nest" {
  set_time_limit(120s)
  tab = open_tab("/")
  for at, nest in nests.all {
    open_nest(tab, at + 1)
    expect title_in(tab) == "Nest {at + 1}: {nest.title}"
  }
}

test "a truce in one tab shows in another, and doesn't disturb its game" {
  (first, second) = (open_tab("/"), open_tab("/"))
  place_marker(second, 1, 6)
  win_first_nest(first)
  expect gaps(second) == [6, 3]
  expect standings_in(second)[0] == "★ No hints"
}

test "a nest stays in dispute if its arcs are handed out unfairly" {
  tab = open_tab("/")
  give_arc(tab, 1, "Pip")
  give_arc(tab, 2, "Mabel")
  expect standings_in(tab)[0] == "In dispute"
  place_marker(tab, 1, 8)
  expect standings_in(tab)[0] == "★ No hints"
}

test "a truce on a homemade ring settles none of the colony's nests" {
  tab = open_tab("/?ring=bbbbbbrrrr&penguins=2")
  win_first_nest(tab)
  expect standings_in(tab) == List.filled(12, Text("In dispute"))
  expect tab.is_visible("Another nest")
}

test "the page can still be played if its saved progress is damaged, or there's no room for it" {
  tab = open_tab("/")
  if each(true, false) {
    store_progress(tab, `{"standings":{"First Thaw":"unai`)
  } else {
    tab.set_storage_full(true)
  }

  tab.visit("/")
  win_first_nest(tab)
  expect advice_in(tab) == starred_truce
}
