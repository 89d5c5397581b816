// A ring's grade is the same wherever it's shown.
import test_tabs { css, open_tab }
import ./test_helpers/gestures { title_in, your_nests_in }
import ./test_helpers/saves { saved_draft, store_draft }

with test_tabs

test "Nests grades the twelve" {
  tab = open_tab("/")
  tab.click("Nests")
  expect tab.texts(css(".grade")).join(" ") + " "
    == "Gentle ".repeat(4) + "Tricky ".repeat(5) + "Fierce ".repeat(3)
}

test "a ring outside the twelve is titled by its grade, and the builder agrees" {
  set_time_limit(120s)
  (letters, flock_size, cuts, grade) = each(
    ("rrrbbbbrbbrr", 3, 4, "Gentle"),
    ("grrbbgggbybyrbybrrry", 2, 4, "Tricky"),
    ("yrbgbggbbbbyyygrrrrr", 2, 4, "Tricky"),
    ("bbbrrrrrbbrbrrrrrbbr", 4, 5, "Fierce"),
    ("ryyybbyrbrybbrybryryrbyyryyb", 4, 8, "Tricky"),
  )
  tab = open_tab("/?ring={letters}&penguins={flock_size}")
  expect title_in(tab) == "A {grade} Nest" and tab.texts(css("#goal strong")) == ["{cuts} cuts"]

  store_draft(tab, saved_draft(letters, flock_size))
  tab.click("Build")
  expect tab.texts(css(".preview b")) == ["{cuts} cuts", grade]
  tab.press("escape")
  expect your_nests_in(tab) == []
}

test "the builder's grade follows each change, and a ring that's refused has none" {
  tab = open_tab("/")
  store_draft(tab, saved_draft("rrrrbbbbyyyy", 4))
  tab.click("Build")
  expect tab.texts(css(".preview b")) == ["over 8 cuts"]
  for color in ["blue", "gold"] { tab.click("Fewer {color}") }
  expect tab.texts(css(".preview b")) == ["4 cuts", "Gentle"]
}

test "Help explains the grades" {
  tab = open_tab("/")
  tab.click("Help")
  for words in ["Gentle if at least 1 placing in 250", "Tricky if at least 1 in 5,000", "Fierce"] {
    expect tab.has_text(css("#grades"), words)
  }
}
