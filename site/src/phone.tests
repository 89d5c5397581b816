// The whole game has to be in sight on a phone, either way up.
import random
import test_tabs { BoundingBox, BrowserTab, css, open_blank_tab, open_tab, wait }
import ./rules/nests
import ./rules/ring { Color, Penguin, max_pebbles }
import ./test_helpers/first_nest { second_title, win_first_nest }
import ./test_helpers/gestures {
  advice_in, arc_tag, gaps, knob, owners, pins, settle_by_hints, settle_checking_hints, title_in,
}
import ./test_helpers/scarce_rings { list_every_gentle_ring_for_four }

with test_tabs

data Screen { width: Int, height: Int }

const upright = Screen { width: 375, height: 667 }
const sideways = Screen { width: 844, height: 390 }

const other_sizes: List<(Int, Int)> = [
  (360, 640), (430, 932), (667, 375), (932, 430), (320, 568), (375, 553), (568, 320),
]

fn open_on(screen: Screen, letters: Str, flock_size: Int) -> BrowserTab {
  tab = open_blank_tab()
  tab.add_touch_screen()
  tab.set_reduced_motion(true)
  tab.resize(screen.width, screen.height)
  tab.visit("/?ring={letters}&penguins={flock_size}")
  tab
}

fn is_inside(box: BoundingBox, outer: BoundingBox) -> Bool {
  box.x >= outer.x - 0.1
    and box.y >= outer.y - 0.1
    and box.x + box.width <= outer.x + outer.width + 0.1
    and box.y + box.height <= outer.y + outer.height + 0.1
}

fn expect_apart(tab: BrowserTab, selector: Str, outer: BoundingBox) {
  boxes = tab.bounding_boxes(css(selector))
  for at, box in boxes {
    expect is_inside(box, outer)
    expect boxes[..at].filter(other => other.overlaps(box)) == []
  }
}

fn window_of(screen: Screen) -> BoundingBox {
  BoundingBox { x: 0.0, y: 0.0, width: F64(screen.width), height: F64(screen.height) }
}

// Expects all of the game to be on the screen, with nothing over anything else.
fn expect_fits(tab: BrowserTab, screen: Screen, flock_size: Int) {
  window = window_of(screen)
  expect is_inside(tab.bounding_box(css(".page")), window)

  // Pin is a ninth button, while a marker is held.
  buttons = tab.bounding_boxes(css("nav button, .buttons > *"))
  expect buttons.size == 8 + tab.count(css(".marker.held"))
  expect_apart(tab, "h1, h2, #goal, nav button, #board, .claimant, #advice, .buttons > *", window)
  expect_apart(tab, "#advice, .buttons", tab.bounding_box(css(".controls")))
  expect not tab.overflows_horizontally(css("h2, #goal, .remark, .tally, #advice, .buttons > *"))
  for penguin in Penguin.all[..flock_size] {
    card = "#penguin-{penguin.name}"
    expect_apart(tab, "{card} :is(.remark, .portrait, .name, .tally)", tab.bounding_box(css(card)))
  }
}

// The ring has to be large enough too. Returns where it is.
fn expect_in_sight(tab: BrowserTab, screen: Screen, flock_size: Int) -> BoundingBox {
  expect_fits(tab, screen, flock_size)
  board = tab.bounding_box(css("#board"))
  expect board.width >= 260.0 and board.height >= 260.0
  board
}

fn drag_arc(tab: BrowserTab, arc: Int, penguin: Penguin) {
  tab.finger_down(arc_tag(arc), 3.0, 6.0)
  tab.finger_move(css("#penguin-{penguin.name}"), 40.0, 40.0)
  tab.finger_up()
}

test "sideways, an arc can be dragged to each penguin, and turning the phone keeps the game" {
  set_time_limit(120s)
  tab = open_on(sideways, "rryryyyrbryybryrbrrbbrbybrrb", 4)
  board = expect_in_sight(tab, sideways, 4)
  for box in tab.bounding_boxes(css(".claimant")) {
    expect box.x + box.width <= board.x or box.x >= board.x + board.width
  }

  for at, penguin in Penguin.all {
    drag_arc(tab, at + 1, penguin)
    expect expect_in_sight(tab, sideways, 4) == board
  }

  expect owners(tab) == "PMGT???"
  before = gaps(tab)
  tab.resize(upright.width, upright.height)
  expect (gaps(tab), owners(tab)) == (before, "PMGT???")
  _ = expect_in_sight(tab, upright, 4)
}

test "the largest nest fits a phone, where a finger can give away an arc" {
  tab = open_tab("/?ring=rryryyyrbryybryrbrrbbrbybrrb&penguins=4")
  tab.resize(360, 780)
  expect not tab.overflows_horizontally(css("main"))
  for box in tab.bounding_boxes(css("nav, #board, .claimant, .controls")) {
    expect box.x + box.width <= 360.0 and box.y + box.height <= 780.0
  }

  tab.finger_down(arc_tag(1), 3.0, 6.0)
  tab.finger_move(css("#penguin-tilly"), 40.0, 100.0)
  tab.finger_up()
  expect owners(tab) == "T??????"
}

test "four penguins who are short of five colors are in sight until the truce" {
  set_time_limit(120s)
  screen = each(upright, sideways)
  tab = open_on(screen, "rrbbygk".repeat(4), 4)
  board = expect_in_sight(tab, screen, 4)
  expect tab.texts(css("#penguin-tilly .remark"))
    == ["Skreek! I’m short 2 red, 2 blue, 1 gold, 1 green and 1 black."]

  tab.click("Hint")
  expect expect_in_sight(tab, screen, 4) == board
  for arc in 1..=4 { drag_arc(tab, arc, :pip) }
  expect owners(tab) == "PPPP" and expect_in_sight(tab, screen, 4) == board
  settle_by_hints(tab)
  expect expect_in_sight(tab, screen, 4) == board
}

test "a tally of fifteen pebbles is in sight, and shows what its penguin has and needs" {
  screen = each(upright, sideways)
  tab = open_on(screen, "r".repeat(30), 2)
  _ = expect_in_sight(tab, screen, 2)
  expect tab.texts(css(".tally-red")) == ["0/15", "0/15"]
  drag_arc(tab, 2, :mabel)
  expect tab.texts(css(".tally-red")) == ["0/15", "20/15"]
}

// Takes a ring through everything that the advice says, and through each penguin's longest squawks.
fn expect_always_in_sight(screen: Screen, letters: Str, flock_size: Int) {
  tab = open_on(screen, letters, flock_size)
  expect tab.count(css(".toast")) == 0
  board = expect_in_sight(tab, screen, flock_size)
  for piece in [knob(1), arc_tag(1)] {
    tab.tap(piece)
    expect expect_in_sight(tab, screen, flock_size) == board
    tab.press("escape")
  }

  for penguin in Penguin.all[..flock_size] {
    drag_arc(tab, 1, penguin)
    expect owners(tab).starts_with(penguin.initial)
    for arc in 2..=gaps(tab).size {
      tab.press_in(css("#arc-{arc}"), penguin.initial.lower_ascii())
    }

    expect expect_in_sight(tab, screen, flock_size) == board
  }

  settle_checking_hints(tab, () => { expect expect_in_sight(tab, screen, flock_size) == board })
  expect expect_in_sight(tab, screen, flock_size) == board

  // These shrink with the ring. A line of 12-pixel text is over 13 pixels high.
  for box in tab.bounding_boxes(css("#board text")) { expect box.height > 13.0 }
}

test "the rings with the longest squawks, counts and name are always in sight" {
  set_time_limit(120s)
  (letters, flock_size) = each(
    ("rr", 2),
    ("rrrrrrrrrrrbygk".repeat(2), 2),
    ("rrrrbbbbyg".repeat(3), 3),
    ("rbygggk".repeat(4), 4),
    (nests.all[8].ring.letters(), 2),
  )
  expect_always_in_sight(each(upright, sideways), letters, flock_size)
}

test "a ring of any size, colors and flock is always in sight" {
  set_time_limit(120s)
  flock_size = each(2, 3, 4)
  screen = each(upright, sideways)
  var rng = random.new(flock_size * screen.width)
  var share = List<Color>(), letters = ""
  for _ in 0..rng.between(1, max_pebbles / flock_size) { share.push(Color.all[rng.below(5)]) }

  // The shares lie end to end, so the page never refuses the ring for taking too many cuts.
  for _ in 0..flock_size {
    rng.shuffle(edit share)
    for color in share { letters.push_char(color.letter) }
  }

  expect_always_in_sight(screen, letters, flock_size)
}

test "phones of other sizes show the whole game too" {
  (width, height) = each((360, 640), (430, 932), (667, 375), (932, 430))
  screen = Screen { width, height }
  _ = expect_in_sight(open_on(screen, "rbygggk".repeat(4), 4), screen, 4)
}

test "on a smaller screen the ring gives way, so an arc still reaches every penguin" {
  set_time_limit(120s)
  (width, height) = each((320, 568), (375, 553), (568, 320))
  screen = Screen { width, height }
  tab = open_on(screen, "rbygggk".repeat(4), 4)
  expect_fits(tab, screen, 4)
  for at, penguin in Penguin.all { drag_arc(tab, at + 1, penguin) }
  expect owners(tab) == "PMGT"
}

fn settle_in_quarters(tab: BrowserTab) {
  for marker in reverse 1..=4 {
    while gaps(tab)[marker - 1] != 7 * (marker - 1) { tab.press_in("Marker {marker}", "right") }
  }

  for at, penguin in Penguin.all { drag_arc(tab, at + 1, penguin) }
}

test "a truce with the star and Another nest is in sight, and so is Find a nest" {
  set_time_limit(120s)
  screen = each(upright, sideways)
  tab = open_on(screen, "rrbbygk".repeat(4), 4)
  board = expect_in_sight(tab, screen, 4)
  settle_in_quarters(tab)
  expect title_in(tab) == "A Tricky Nest" and tab.is_visible("Another nest")
  expect advice_in(tab).ends_with("1 green and 1 black. ★ No hints")
  expect expect_in_sight(tab, screen, 4) == board

  tab.tap("Nests")
  expect_apart(tab, "#explore button", tab.bounding_box(css("dialog")))
  expect is_inside(tab.bounding_box(css("dialog")), window_of(screen))
}

test "the longest advice, with its star, fits phones of other sizes too" {
  set_time_limit(120s)
  tab = open_on(upright, "rrbbygk".repeat(4), 4)
  settle_in_quarters(tab)
  for (width, height) in other_sizes {
    tab.resize(width, height)
    expect_fits(tab, Screen { width, height }, 4)
  }
}

test "Pin and Unpin are in sight with the rest of the game, and the ring stays put" {
  set_time_limit(120s)
  screen = each(upright, sideways)
  tab = open_on(screen, nests.all[11].ring.letters(), 4)
  board = expect_in_sight(tab, screen, 4)
  tab.tap(knob(3))
  expect tab.is_visible("Pin") and expect_in_sight(tab, screen, 4) == board
  tab.tap("Pin")
  expect pins(tab) == ["3"] and expect_in_sight(tab, screen, 4) == board
  tab.tap(knob(3))
  expect tab.is_visible("Unpin") and expect_in_sight(tab, screen, 4) == board
  expect tab.bounding_box(knob(3)).height > 13.0

  before = gaps(tab)
  tab.finger_down(knob(3), 3.0, 6.0)
  tab.finger_move(css("#board"), 0.0, 290.0)
  tab.finger_up()
  expect gaps(tab) == before and pins(tab) == ["3"]
}

test "Pin and Unpin fit beside the longest advice and the widest buttons, on phones of any size" {
  set_time_limit(120s)
  tab = open_on(upright, "rrbbygk".repeat(4), 4)
  settle_in_quarters(tab)
  if each(false, true) { tab.press_in("Marker 1", "p") }
  tab.tap(knob(1))
  expect tab.count(css("#pin")) == 1 and tab.is_visible("Another nest")
  for (width, height) in [(375, 667), (844, 390)] + other_sizes {
    tab.resize(width, height)
    expect_fits(tab, Screen { width, height }, 4)
  }
}

// The page's own notices are toasts, and Stet's are in #notices.
const notice = ".toast, #notices > *"

// Expects a notice that's over nothing but the heading, on a page that doesn't scroll.
fn expect_notice_off_the_game(tab: BrowserTab, screen: Screen) {
  window = window_of(screen)
  expect is_inside(tab.bounding_box(css("html")), window)
  expect not tab.overflows_horizontally(css("html, {notice}"))
  above_game = BoundingBox { ..window, height: tab.bounding_box(css("main")).y }
  expect_apart(tab, notice, above_game)
}

test "a bad link's notice leaves the advice in sight, and Hint and Next nest to be pressed" {
  set_time_limit(120s)
  screen = each(upright, sideways)
  tab = open_on(screen, "rrb", 2)
  expect_notice_off_the_game(tab, screen)
  tab.tap("Hint")
  expect advice_in(tab).starts_with("Hint: ")

  win_first_nest(tab)
  expect_notice_off_the_game(tab, screen)
  tab.tap("Next nest")
  expect title_in(tab) == second_title
}

test "the notice of a failed save leaves the whole game in sight, and the ring where it was" {
  set_time_limit(120s)
  screen = each(upright, sideways)
  tab = open_on(screen, "rrbbygk".repeat(4), 4)
  board = expect_in_sight(tab, screen, 4)
  tab.set_storage_full(true)
  drag_arc(tab, 1, :pip)
  for words in ["This browser couldn’t save Your nests.", "Your changes couldn't be saved"] {
    expect tab.has_text(css(notice), words)
    expect_notice_off_the_game(tab, screen)
    expect expect_in_sight(tab, screen, 4) == board
    wait(1m)
  }

  tab.tap("Undo")
  tab.tap("Hint")
  expect owners(tab) == "????" and advice_in(tab).starts_with("Hint: ")
}

test "with every kind of notice at once, each is announced, read and dismissed, off the game" {
  set_time_limit(120s)
  tab = open_on(upright, "rrb", 2)
  list_every_gentle_ring_for_four(tab)
  tab.set_storage_full(true)
  for control in ["Nests", "4 penguins", "Find a nest", "2 penguins", "Find a nest"] {
    tab.press_in(control, "enter")
  }

  var seen = Set<Text>()
  while tab.is_visible(css(notice)) {
    for (width, height) in other_sizes + [(844, 390), (375, 667)] {
      tab.resize(width, height)
      expect_notice_off_the_game(tab, Screen { width, height })
      expect_apart(tab, ":is({notice}) > *", tab.bounding_box(css(notice)))
      expect_fits(tab, Screen { width, height }, 2)
    }

    expect tab.is_visible(css("[aria-live] > .toast, #notices > [role=alert]"))
    seen.add(tab.texts(css(notice)).join(""))
    tab.tap(css(":is({notice}) button"))
    wait(1s)
  }

  expect seen.size == 4
}
