import test_tabs { css, open_tab }
import ../rules/nests
import ../test_helpers/first_nest {
  first_link, first_title, second_title, starred_truce, win_first_nest,
}
import ../test_helpers/gestures {
  advice_in, gaps, give_arc, open_nest, place_marker, standings_in, title_in,
}
import ../test_helpers/saves { store_progress, store_settled }

with test_tabs

test "any nest can be chosen" {
  tab = open_tab("/")
  open_nest(tab, 7)
  expect tab.count(css("dialog")) == 0
  expect title_in(tab) == "Nest 7: Tilly Wants Hers"
  expect tab.count(css(".claimant")) == 4 and tab.count(css(".marker")) == 5
}

test "each nest's link opens that nest" {
  set_time_limit(120s)
  tab = open_tab("/")
  for at, nest in nests.all {
    open_nest(tab, at + 1)
    expect title_in(tab) == "Nest {at + 1}: {nest.title}"
  }
}

test "a truce is remembered, with a star if there was no hint, and the next visit goes on from it" {
  tab = open_tab("/")
  has_hint = each(false, true)
  if has_hint { tab.click("Hint") }
  win_first_nest(tab)
  expect title_in(tab) == first_title

  tab.visit("/")
  expect title_in(tab) == second_title
  tab.click("Nests")
  first = if has_hint { "✓ Settled" } else { "★ No hints" }
  expect tab.texts(css(".standing"))[..2] == [first, "In dispute"]
  expect tab.texts(css("#settled"))[0].starts_with("1 of 12 nests settled.")
}

test "a hint in another nest costs no star, and nor does one after the star is won" {
  tab = open_tab("/?ring=rrbb&penguins=2")
  tab.click("Hint")
  open_nest(tab, 1)
  win_first_nest(tab)
  tab.click("Start over")
  tab.click("Hint")
  win_first_nest(tab)
  expect standings_in(tab)[0] == "★ No hints"
}

test "a truce in one tab shows in another, and doesn't disturb its game" {
  (first, second) = (open_tab("/"), open_tab("/"))
  place_marker(second, 1, 6)
  win_first_nest(first)
  expect gaps(second) == [6, 3]
  expect standings_in(second)[0] == "★ No hints"
}

test "a nest stays in dispute if its arcs are handed out unfairly" {
  tab = open_tab("/")
  give_arc(tab, 1, "Pip")
  give_arc(tab, 2, "Mabel")
  expect standings_in(tab)[0] == "In dispute"
  place_marker(tab, 1, 8)
  expect standings_in(tab)[0] == "★ No hints"
}

test "a hint still costs the star after Undo or Start over" {
  tab = open_tab("/")
  place_marker(tab, 1, 6)
  tab.click("Hint")
  tab.click(each("Undo", "Start over"))
  win_first_nest(tab)
  expect standings_in(tab)[0] == "✓ Settled"
}

test "a nest that was settled with hints gets its star only from a truce without any" {
  set_time_limit(120s)
  tab = open_tab(first_link)
  for (has_hint, standing) in [(true, "✓ Settled"), (true, "✓ Settled"), (false, "★ No hints")] {
    tab.reload()
    if has_hint { tab.click("Hint") }
    win_first_nest(tab)
    expect standings_in(tab)[0] == standing
  }
}

test "a truce on a homemade ring settles none of the colony's nests" {
  tab = open_tab("/?ring=bbbbbbrrrr&penguins=2")
  win_first_nest(tab)
  expect standings_in(tab) == List.filled(12, Text("In dispute"))
  expect tab.is_visible("Another nest")
}

test "once every nest is settled, the page opens at the first" {
  tab = open_tab("/")
  store_settled(tab, nests.all.size)
  tab.visit("/")
  expect title_in(tab) == first_title
  expect standings_in(tab) == List.filled(12, Text("✓ Settled"))
}

test "the page can still be played if its saved progress is damaged, or there's no room for it" {
  tab = open_tab("/")
  if each(true, false) {
    store_progress(tab, `{"standings":{"First Thaw":"unai`)
  } else {
    tab.set_storage_full(true)
  }

  tab.visit("/")
  win_first_nest(tab)
  expect advice_in(tab) == starred_truce
}
