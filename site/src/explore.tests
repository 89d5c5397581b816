// Finding new nests. rules/exploring.tests has what's true of the rings that are found.
import test_tabs { BrowserTab, css, open_tab }
import ./rules/grade { Grade }
import ./test_helpers/first_nest { first_link, first_title }
import ./test_helpers/gestures {
  gaps, give_arc, is_settled, owners, settle_by_hints, title_in, your_nests_in,
}
import ./test_helpers/scarce_rings { list_every_gentle_ring_for_four }

const not_found = "No new nest found. Try another flock or grade."

with test_tabs

// Returns the link to the ring that's then open.
fn find(tab: BrowserTab, choices: [Str] = []) -> Text {
  tab.press_in("Nests", "enter")
  for choice in choices { tab.press_in(choice, "space") }
  tab.press_in("Find a nest", "enter")
  tab.address()[1..]
}

fn choice_in(tab: BrowserTab) -> List<Text> {
  tab.press_in("Nests", "enter")
  choice = tab.texts(css("#explore [aria-pressed=true]"))
  tab.press("escape")
  choice
}

test "each choice opens a ring with that flock and grade, which is listed, and Back returns" {
  set_time_limit(120s)
  (flock_size, grade) = (each(2, 3, 4), each(Grade.all))
  tab = open_tab("/")
  tab.press_in(css("#arc-1"), "p")
  link = find(tab, ["{flock_size} penguins", grade.label])
  expect tab.count(css("dialog")) == 0 and tab.count(css(".claimant")) == flock_size
  expect title_in(tab) == "A {grade.label} Nest"
  expect link.starts_with("?ring=") and link.ends_with("&penguins={flock_size}")
  expect your_nests_in(tab) == ["{link} {flock_size} penguins · {grade.label} In dispute"]

  tab.back()
  expect (title_in(tab), owners(tab)) == (first_title, "P?")
}

test "the choice starts as 2 and Gentle, and is remembered even if nothing is looked for" {
  tab = open_tab("/")
  expect choice_in(tab) == ["2", "Gentle"]
  for control in ["Nests", "Fierce", "4 penguins"] { tab.click(control) }
  tab.reload()
  expect choice_in(tab) == ["4", "Fierce"]
}

test "two browsers find different rings" {
  expect find(open_tab("/")) != find(open_tab("/", browser: "other"))
}

test "two tabs share the choice and the list, and a ring that's only opened stays in its place" {
  set_time_limit(120s)
  first = open_tab("/")
  a = find(first, ["3 penguins", "Tricky"])
  first.press_in("Marker 1", "left")
  second = open_tab("/")
  expect choice_in(second) == ["3", "Tricky"]
  b = find(second)
  b_then_a = [b, a].map(link => "{link} 3 penguins · Tricky In dispute")
  expect your_nests_in(first) == b_then_a and your_nests_in(second) == b_then_a

  second.press_in("Nests", "enter")
  second.press_in(css("#yours a:nth-child(2)"), "enter")
  expect gaps(second) == gaps(first) and gaps(second)[0] != 0
  expect your_nests_in(second) == b_then_a

  give_arc(second, 1, "Gus")
  second.reload()
  expect your_nests_in(second) == b_then_a.reversed()
}

test "once the rings run out, the page says so, and the game and the list stay as they were" {
  set_time_limit(120s)
  tab = open_tab("/")
  tab.press_in(css("#arc-1"), "p")
  list_every_gentle_ring_for_four(tab)
  expect find(tab, ["4 penguins"]) == first_link[1..] and owners(tab) == "P?"
  expect tab.has_text(css(".toast"), not_found)
  expect tab.texts(css("#yours p")) == ["0 of 432 settled"]
}

test "Another nest has the settled ring's flock and grade, and leaves the choice alone" {
  set_time_limit(120s)
  (letters, flock_size, grade) =
    each(("rryryyyrbryybryrbrrbbrbybrrb", 4, "Fierce"), ("rrrbbbbrbbrr", 3, "Gentle"))
  address = "/?ring={letters}&penguins={flock_size}"
  tab = open_tab(address)
  expect not tab.is_visible("Another nest")
  settle_by_hints(tab)
  tab.press_in("Another nest", "enter")
  expect title_in(tab) == "A {grade} Nest" and not is_settled(tab)
  expect your_nests_in(tab)[0] == "{tab.address()[1..]} {flock_size} penguins · {grade} In dispute"
  expect choice_in(tab) == ["2", "Gentle"]
  tab.back()
  expect tab.address() == address
}

test "if Another nest finds none, the page says so and the truce stays" {
  set_time_limit(120s)
  tab = open_tab("/?ring=rrrr&penguins=4")
  settle_by_hints(tab)
  list_every_gentle_ring_for_four(tab)
  tab.click("Another nest")
  expect tab.has_text(css(".toast"), not_found)
  expect tab.address() == "/?ring=rrrr&penguins=4" and is_settled(tab)
}
