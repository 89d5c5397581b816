// What the page tests do to the board, and read back from it.
import test_tabs { BrowserTab, css }

pub fn knob(marker: Int) -> Text { css("#marker-{marker} text") }

// The gap that each marker is in.
pub fn gaps(tab: BrowserTab) -> List<Int> {
  List.filled_by(tab.count(css(".marker")), at => {
    tab.attribute(css("#marker-{at + 1}"), "aria-valuenow")?.to_int() else panic("it has no gap")
  })
}

// The numbers of the markers that are pinned, which have to look it and tell a screen reader so.
pub fn pins(tab: BrowserTab) -> List<Text> {
  numbers = tab.texts(css(".marker:has(.head) text"))
  expect tab.texts(css(".marker[aria-valuetext$=', pinned'] text")) == numbers
  numbers
}

fn text_of(tab: BrowserTab, selector: Str) -> Text {
  texts = tab.texts(css(selector))
  expect texts.size == 1
  texts[0]
}

pub fn title_in(tab: BrowserTab) -> Text { text_of(tab, "h2") }

pub fn advice_in(tab: BrowserTab) -> Text { text_of(tab, "#advice") }

// Drags a marker to a point of the picture, whose origin is the ring's center, and keeps hold of
// it.
pub fn pull_marker(tab: BrowserTab, marker: Int, x: F64, y: F64) {
  tab.hover(knob(marker))
  tab.pointer_down()
  tab.point_at(css("#board"), x, y)
}

pub fn place_marker(tab: BrowserTab, marker: Int, gap: Int) {
  tab.click(knob(marker))
  tab.click(css("#gap-{gap}"))
}

pub fn arc_tag(arc: Int) -> Text { css("#arc-{arc} text") }

// The initial of each arc's owner, as in "P?M".
pub fn owners(tab: BrowserTab) -> Text { tab.texts(css(".arc text")).join("") }

pub fn give_arc(tab: BrowserTab, arc: Int, name: Str) {
  tab.click(arc_tag(arc))
  tab.click("Give the arc to {name}")
}

// Presses a penguin's initial on each arc in turn, as in "pm".
pub fn hand_out(tab: BrowserTab, initials: Str) {
  for at in 0..initials.size { tab.press_in(css("#arc-{at + 1}"), initials[at..at + 1]) }
}

pub data Board { gaps: List<Int>, owners: Text = "??", pins: List<Text> = [] }

pub fn board_in(tab: BrowserTab) -> Board {
  Board { gaps: gaps(tab), owners: owners(tab), pins: pins(tab) }
}

// Drags an arc over something, and keeps hold of it.
pub fn carry_arc(tab: BrowserTab, arc: Int, selector: Str) {
  tab.hover(arc_tag(arc))
  tab.pointer_down()
  tab.point_at(css(selector), 40.0, 20.0)
}

pub fn open_nest(tab: BrowserTab, number: Int) {
  tab.click("Nests")
  tab.click(css("#nest-{number}"))
}

// This is quicker than clicking.
pub fn open_nest_by_keys(tab: BrowserTab, number: Int) {
  tab.press_in("Nests", "enter")
  tab.press_in(css("#nest-{number}"), "enter")
}

// What Nests says of each of the twelve.
pub fn standings_in(tab: BrowserTab) -> List<Text> {
  tab.click("Nests")
  standings = tab.texts(css("#twelve .standing"))
  tab.click("Close")
  standings
}

// The link of each ring in Your nests, and what's said of it. This uses the keyboard, which is
// quicker.
pub fn your_nests_in(tab: BrowserTab) -> List<Text> {
  tab.press_in("Nests", "enter")
  words = tab.texts(css("#yours small"))
  entries = List.filled_by(words.size / 2, at => {
    link = tab.attribute(css("#yours a:nth-child({at + 1})"), "href") else panic("it has no link")
    "{link} {words[2 * at]} {words[2 * at + 1]}"
  })

  tab.press("escape")
  entries
}

// The counts of the twelve and of Your nests.
pub fn counts_in(tab: BrowserTab) -> List<Text> {
  tab.press_in("Nests", "enter")
  counts = tab.texts(css("#settled, #yours p")).map(words => Text(words.cut('.').0))
  tab.press("escape")
  counts
}

pub fn is_settled(tab: BrowserTab) -> Bool { tab.count(css(".chick")) == 1 }

// Returns how many hints it took.
pub fn settle_by_hints(tab: BrowserTab) -> ignorable Int {
  settle_checking_hints(tab, () => {})
}

// The same, but it runs `check` while each hint is shown.
pub fn settle_checking_hints(tab: BrowserTab, check: fn()) -> ignorable Int {
  var hints = 0
  while not is_settled(tab) {
    tab.press("h")
    check()
    follow_hint(tab)
    hints += 1
  }

  hints
}

fn follow_hint(tab: BrowserTab) {
  advice = advice_in(tab)
  if advice.starts_with("Hint: move") { return tab.press_in(css(".hinted-gap"), "enter") }

  expect advice.contains("Give the arc after marker ")
  name = advice.cut_text(" to ").1 else panic("the hint names no penguin")
  tab.press_in(css(".arc.hinted"), name.first_bytes(1).lower_ascii())
}
