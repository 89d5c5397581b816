import random
import test_tabs { BrowserTab, css, open_tab }
import ../test_helpers/gestures { your_nests_in }
import ../test_helpers/saves { saved_draft, store_draft }

with test_tabs

test "a ring is built, solved as it changes, and played" {
  tab = open_tab("/")
  tab.click("Build")
  for color in ["red", "red", "red", "blue", "blue", "gold"] { tab.click("Fewer {color}") }
  expect tab.texts(css(".share")) == ["1", "1", "1", "0", "0"]
  expect tab.texts(css("#verdict")) == ["This ring takes 4 cuts"]

  // This turns rrbbyy into rybbry, whose halves are alike.
  tab.click("Pebble 2, red")
  tab.click("Pebble 5, gold")
  expect tab.texts(css("#verdict")) == ["This ring takes 2 cuts"]

  tab.click("Play this ring")
  expect tab.address() == "/?ring=rybbry&penguins=2"
  expect tab.count(css("dialog")) == 0 and tab.count(css("#board .pebble")) == 6
}

test "a ring that takes too many cuts can't be played" {
  tab = open_tab("/")
  tab.click("Build")
  for color in ["blue", "blue", "blue", "gold", "gold"] { tab.click("Fewer {color}") }
  tab.click("4 penguins")
  for color in ["blue", "gold", "green"] { tab.click("More {color}") }
  expect tab.texts(css("#verdict b")) == ["over 8 cuts"] and tab.is_disabled("Play this ring")
  expect tab.texts(css("#room"))[0].starts_with("28 pebbles") and tab.is_disabled("More black")
}

test "a swap that's half done is forgotten when the ring changes" {
  tab = open_tab("/")
  tab.click("Build")
  tab.click("Pebble 18, red")
  tab.click("Fewer red")
  tab.click("Pebble 1, red")
  expect tab.attribute("Pebble 1, red", "aria-pressed") == "true"
}

test "the same flock, or a swap within a color, changes nothing, and playing a ring lists nothing" {
  tab = open_tab("/")
  for control in ["Build", "2 penguins", "Pebble 1, red"] { tab.click(control) }
  expect tab.count(css(".preview [aria-pressed=true]")) == 1
  tab.click("Pebble 2, red")
  expect tab.count(css(".preview [aria-pressed=true]")) == 0 and tab.is_disabled("Undo the change")
  expect tab.texts(css(".preview b")) == ["2 cuts", "Gentle"]

  tab.click("Play this ring")
  expect tab.address() == "/?ring=rrrbbrbyyrbyrbbyrr&penguins=2" and your_nests_in(tab) == []
}

test "Shuffle changes the order, and keeps the shares" {
  tab = open_tab("/")
  tab.click("Build")
  tab.click("Shuffle")
  expect tab.texts(css(".share")) == ["4", "3", "2", "0", "0"]
  tab.click("Play this ring")
  expect tab.address().starts_with("/?ring=") and not tab.address().contains("rrrbbrbyyrbyrbbyrr")
}

// The flock, and the pebbles in order.
fn draft_in(tab: BrowserTab) -> (List<Text>, List<Text>) {
  pebbles = List.filled_by(tab.count(css(".preview svg > g")), at => {
    tab.name_of(css(".preview svg > g:nth-of-type({at + 1})"))
  })

  (tab.texts(css(".segmented [aria-pressed=true]")), pebbles)
}

test "a ring that's being built is still there after a reload" {
  tab = open_tab("/")
  tab.click("Build")
  tab.click("More green")
  tab.click("Pebble 1, red")
  tab.click("Pebble 20, green")
  built = draft_in(tab)
  tab.reload()
  tab.click("Build")
  expect draft_in(tab) == built
}

test "a ring that was arranged by hand can be had back after trying another flock" {
  tab = open_tab("/")
  tab.click("Build")
  tab.click("Pebble 1, red")
  tab.click("Pebble 4, blue")
  arranged = draft_in(tab)
  tab.click("4 penguins")
  expect draft_in(tab) != arranged
  tab.click("Undo the change")
  expect draft_in(tab) == arranged
}

fn change_at_random(tab: BrowserTab, edit rng: random.Rng) {
  color = ["red", "blue", "gold", "green", "black"][rng.below(5)]
  pebble = css(".preview svg > g:nth-of-type({rng.between(1, 2)})")
  control = [
    "Shuffle",
    "{rng.between(2, 4)} penguins",
    "More {color}",
    "Fewer {color}",
    pebble,
  ][rng.below(5)]
  if tab.is_enabled(control) { tab.click(control) }
}

test "every ring that the builder has shown can be had back, and the last outlasts a reload" {
  set_time_limit(120s)
  tab = open_tab("/")
  tab.click("Build")
  var rng = random.new(each(0..4))
  var shown = List.filled(1, draft_in(tab))
  for _ in 0..15 {
    change_at_random(tab, edit rng)
    now = draft_in(tab)
    if now != shown.last() { shown.push(now) }
  }

  expect shown.size > 3
  for earlier in reverse shown[..shown.size - 1] {
    tab.click("Undo the change")
    expect draft_in(tab) == earlier
  }

  expect tab.is_disabled("Undo the change")
  for later in shown[1..shown.size - 1] {
    tab.click("Redo the change")
    expect draft_in(tab) == later
  }

  tab.reload()
  tab.click("Build")
  expect draft_in(tab) == shown[shown.size - 2]
}

test "a change in another tab shows here, and ends a swap that's half done and what can be undone" {
  (first, second) = (open_tab("/"), open_tab("/"))
  first.click("Build")
  first.click("More green")
  first.click("Pebble 20, green")
  second.click("Build")
  second.click("Fewer green")
  expect draft_in(first) == draft_in(second) and first.is_disabled("Undo the change")
  first.click("Pebble 1, red")
  expect first.attribute("Pebble 1, red", "aria-pressed") == "true"
}

test "a ring can still be built if the saved one is damaged, or there's no room for it" {
  tab = open_tab("/")
  damaged = each(some(saved_draft("rrb", 2)), some(saved_draft("r", 1)), none)
  store_draft(tab, damaged)
  tab.set_storage_full(damaged is none)
  tab.reload()
  tab.click("Build")
  tab.click("More green")
  tab.click("More green")
  expect tab.texts(css(".share")) == ["4", "3", "2", "2", "0"]
}
