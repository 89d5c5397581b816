import test_tabs { css, open_tab }
import ../gestures { gaps, place_marker, win_first_nest }

with test_tabs

test "any nest can be chosen" {
  tab = open_tab("/")
  tab.click("Nests")
  tab.click(css("#nest-7"))
  expect tab.count(css("dialog")) == 0
  expect tab.texts(css("h2")) == ["Nest 7: Tilly Wants Hers"]
  expect tab.count(css(".claimant")) == 4 and tab.count(css(".marker")) == 5
}

test "a truce is remembered, with a star if there was no hint, and the next visit goes on from it" {
  tab = open_tab("/")
  has_hint = each(false, true)
  if has_hint { tab.click("Hint") }
  win_first_nest(tab)
  expect tab.texts(css("h2")) == ["Nest 1: First Thaw"]

  tab.reload()
  expect tab.texts(css("h2")) == ["Nest 2: Fool’s Gold"]
  tab.click("Nests")
  first = if has_hint { "✓ Settled" } else { "★ No hints" }
  expect tab.texts(css(".standing"))[..2] == [first, "In dispute"]
  expect tab.texts(css("#settled"))[0].starts_with("1 of 12 nests settled.")
}

test "a hint in another nest costs no star, and nor does one after the star is won" {
  tab = open_tab("/?ring=rrbb&penguins=2")
  tab.click("Hint")
  tab.click("Nests")
  tab.click(css("#nest-1"))
  win_first_nest(tab)
  tab.click("Start over")
  tab.click("Hint")
  win_first_nest(tab)
  tab.click("Nests")
  expect tab.texts(css("#nest-1 .standing")) == ["★ No hints"]
}

test "a truce in one tab shows in another, and doesn't disturb its game" {
  (first, second) = (open_tab("/"), open_tab("/"))
  place_marker(second, 1, 6)
  win_first_nest(first)
  expect gaps(second) == [6, 3]
  second.click("Nests")
  expect second.texts(css("#nest-1 .standing")) == ["★ No hints"]
}
