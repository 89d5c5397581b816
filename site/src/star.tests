// When a hint costs the star, and when it's forgiven.
import random
import test_tabs { BrowserTab, css, open_tab }
import ./test_helpers/first_nest {
  first_link, first_title, plain_truce, second_title, starred_truce, win_first_nest,
  win_first_nest_by_keys,
}
import ./test_helpers/gestures {
  Board, advice_in, board_in, gaps, give_arc, is_settled, open_nest, open_nest_by_keys, owners,
  pins, place_marker, standings_in, title_in,
}
import ./test_helpers/saves {
  first_key, saved_board, saved_marker, saved_progress, store_boards, store_debt, store_progress,
  stored_progress,
}

with test_tabs

const settled = "✓ Settled"
const starred = "★ No hints"

test "a truce is remembered, with a star if there was no hint, and the next visit goes on from it" {
  tab = open_tab("/")
  has_hint = each(false, true)
  if has_hint { tab.click("Hint") }
  win_first_nest(tab)
  expect title_in(tab) == first_title

  tab.visit("/")
  expect title_in(tab) == second_title
  tab.click("Nests")
  first = if has_hint { settled } else { starred }
  expect tab.texts(css(".standing"))[..2] == [first, "In dispute"]
  expect tab.texts(css("#settled"))[0].starts_with("1 of 12 nests settled.")
}

test "the truce's advice has the star just if that try had no hint, whatever was earned before" {
  set_time_limit(120s)
  tab = open_tab(first_link)
  for (has_hint, truce) in [(false, starred_truce), (true, plain_truce), (false, starred_truce)] {
    if has_hint { tab.click("Hint") }
    win_first_nest(tab)
    expect advice_in(tab) == truce
    tab.click("Start over")
  }
}

test "a hint before any move still counts after a reload, or a look at another nest" {
  tab = open_tab(first_link)
  tab.click("Hint")
  if each(true, false) {
    tab.reload()
  } else {
    open_nest(tab, 2)
    tab.back()
  }

  win_first_nest(tab)
  expect standings_in(tab)[0] == settled
}

test "a hint that was taken before a reload still costs the star" {
  tab = open_tab("/")
  hint_at = each("never", "first", "last")
  if hint_at == "first" { tab.click("Hint") }
  place_marker(tab, 1, 6)
  if hint_at == "last" { tab.click("Hint") }
  tab.reload()
  win_first_nest(tab)
  expect standings_in(tab)[0] == if hint_at == "never" { starred } else { settled }
}

test "a hint still costs the star after Undo or Start over" {
  tab = open_tab("/")
  place_marker(tab, 1, 6)
  tab.click("Hint")
  tab.click(each("Undo", "Start over"))
  win_first_nest(tab)
  expect standings_in(tab)[0] == settled
}

test "a hint still counts after Start over and a reload" {
  tab = open_tab(first_link)
  tab.click("Hint")
  place_marker(tab, 1, 8)
  tab.click("Start over")
  tab.reload()
  win_first_nest(tab)
  expect standings_in(tab)[0] == settled
}

test "Undo after a truce goes on with the same try, and Start over begins a new one" {
  set_time_limit(120s)
  tab = open_tab(first_link)
  tab.click("Hint")
  win_first_nest(tab)
  tab.click("Undo")
  tab.reload()
  give_arc(tab, 2, "Mabel")
  expect standings_in(tab)[0] == settled

  tab.click("Start over")
  expect tab.is_disabled("Undo") and tab.is_disabled("Redo")
  win_first_nest(tab)
  expect standings_in(tab)[0] == starred
}

test "a hint costs only its own ring the star, until that's left settled and opened again" {
  set_time_limit(120s)
  tab = open_tab(first_link)
  tab.click("Hint")
  open_nest(tab, 2)
  place_marker(tab, 1, 2)
  place_marker(tab, 2, 9)
  give_arc(tab, 1, "Pip")
  give_arc(tab, 2, "Mabel")
  expect standings_in(tab)[1] == starred

  open_nest(tab, 1)
  win_first_nest(tab)
  expect standings_in(tab)[0] == settled

  open_nest(tab, 2)
  open_nest(tab, 1)
  win_first_nest(tab)
  expect standings_in(tab)[0] == starred
}

test "a hint in another nest costs no star, and nor does one after the star is won" {
  tab = open_tab("/?ring=rrbb&penguins=2")
  tab.click("Hint")
  open_nest(tab, 1)
  win_first_nest(tab)
  tab.click("Start over")
  tab.click("Hint")
  win_first_nest(tab)
  expect standings_in(tab)[0] == starred
}

test "a nest that was settled with hints gets its star only from a truce without any" {
  set_time_limit(120s)
  tab = open_tab(first_link)
  for (has_hint, standing) in [(true, settled), (true, settled), (false, starred)] {
    tab.reload()
    if has_hint { tab.click("Hint") }
    win_first_nest(tab)
    expect standings_in(tab)[0] == standing
  }
}

test "choosing the nest that's on the table doesn't begin it again, so its hint still counts" {
  set_time_limit(120s)
  tab = open_tab(first_link)
  tab.click("Hint")
  win_first_nest(tab)
  open_nest(tab, 1)
  expect tab.count(css("dialog")) == 0 and advice_in(tab) == plain_truce and tab.is_enabled("Undo")

  tab.click("Undo")
  give_arc(tab, 2, "Mabel")
  expect advice_in(tab) == plain_truce
}

// These play in two tabs.

test "a hint counts in another tab that already had the ring open" {
  set_time_limit(120s)
  (first, second) = (open_tab(first_link), open_tab(first_link))
  first.click("Hint")
  win_first_nest(second)
  expect standings_in(first)[0] == settled and standings_in(second)[0] == settled
}

test "a tab that's opened while a hint counts keeps it, though the other tab then earns the star" {
  set_time_limit(120s)
  first = open_tab(first_link)
  first.click("Hint")
  second = open_tab(first_link)
  win_first_nest(first)
  expect advice_in(first) == plain_truce

  first.click("Start over")
  win_first_nest(first)
  expect advice_in(first) == starred_truce

  win_first_nest(second)
  expect advice_in(second) == plain_truce and standings_in(second)[0] == starred
}

// The first tab settles the ring with a hint, and the second then begins it again.
test "a try keeps its hint when another tab begins a new one, which has none" {
  first = open_tab(first_link)
  first.click("Hint")
  win_first_nest(first)
  second = open_tab(first_link)
  for button in each(["Undo"], ["Undo", "Start over"]) { first.click(button) }
  first.reload()
  win_first_nest_by_keys(first)
  expect standings_in(first)[0] == settled
  win_first_nest(second)
  expect standings_in(second)[0] == starred
}

test "a try keeps its hint after a reload, though another tab settles the ring and begins it again" {
  set_time_limit(120s)
  (first, second) = (open_tab(first_link), open_tab(first_link))
  if each(true, false) { first.press_in("Marker 1", "left") }
  if each(true, false) { win_first_nest(second) }
  first.click("Hint")
  first.reload()
  if is_settled(second) { second.click("Start over") }
  win_first_nest(second)
  second.click("Start over")
  win_first_nest(first)
  expect advice_in(first) == plain_truce
}

test "a board that a hint counted against keeps it when an old truce is begun again" {
  set_time_limit(120s)
  (first, second) = (open_tab(first_link), open_tab(first_link))
  win_first_nest(first)
  second.click("Hint")
  win_first_nest(second)
  second.click("Undo")
  first.click("Start over")
  second.reload()
  give_arc(second, 2, "Mabel")
  expect advice_in(second) == plain_truce
}

test "Hint in an older tab keeps the later moves, and still costs the star" {
  set_time_limit(120s)
  older = open_tab(first_link)
  place_marker(older, 1, 1)
  later = open_tab(first_link)
  place_marker(later, 2, 8)
  later.press_in("Marker 2", "p")
  give_arc(later, 1, "Pip")

  older.click("Hint")
  older.reload()
  expect board_in(older) == Board { gaps: [1, 8], owners: "P?", pins: ["2"] }
  place_marker(older, 1, 3)
  give_arc(older, 2, "Mabel")
  expect advice_in(older) == plain_truce and standings_in(older)[0] == settled
}

test "Start over at an old truce keeps the hint that counted against another tab's board" {
  set_time_limit(120s)
  older = open_tab(first_link)
  older.click("Hint")
  win_first_nest(older)
  later = open_tab(first_link)
  place_marker(later, 1, 8)
  give_arc(later, 1, "Pip")
  later.click("Hint")

  older.click("Start over")
  later.reload()
  expect board_in(later) == Board { gaps: [8, 3], owners: "P?" }
  give_arc(later, 2, "Mabel")
  expect advice_in(later) == plain_truce and standings_in(later)[0] == settled
}

test "a truce in one tab doesn't forgive a hint that's shown later in another" {
  (first, second) = (open_tab(first_link), open_tab(first_link))
  first.click("Hint")
  win_first_nest(first)
  second.click("Hint")
  if each(true, false) { first.click("Start over") } else { first.reload() }
  second.reload()
  win_first_nest(second)
  expect standings_in(second)[0] == settled
}

test "a pin on a settled ring costs no star, and isn't a truce that forgives a later hint" {
  set_time_limit(120s)
  (first, second) = (open_tab(first_link), open_tab(first_link))
  win_first_nest(first)
  second.click("Hint")
  for key in ["p", "ctrl+z", "ctrl+shift+z"] { first.press_in("Marker 1", key) }
  expect advice_in(first).ends_with(starred)

  if each(true, false) { first.click("Start over") } else { first.reload() }
  expect pins(first) == []
  win_first_nest(first)
  expect advice_in(first) == plain_truce
}

test "a pin on a settled ring leaves it settled, so opening it again forgives its hint" {
  set_time_limit(120s)
  (first, second) = (open_tab(first_link), open_tab(first_link))
  first.click("Hint")
  win_first_nest(first)
  if each(true, false) { second.press_in("Marker 1", "left") }
  first.press_in("Marker 1", "p")
  first.reload()
  expect gaps(first) == [0, 3] and pins(first) == []
  win_first_nest(first)
  expect standings_in(first)[0] == starred
}

// These begin with something saved, or have no room to save.

test "a hint that was saved only with its half-played ring still counts, after Start over too" {
  tab = open_tab(first_link)
  store_boards(tab, [first_key], saved_board([saved_marker(9), saved_marker(3)], had_hint: true))
  tab.reload()
  expect gaps(tab) == [9, 3]
  tab.click("Start over")
  tab.reload()
  win_first_nest(tab)
  expect standings_in(tab)[0] == settled
}

test "a saved board that doesn't fit its ring is dropped, and its hint with it" {
  tab = open_tab(first_link)
  store_boards(tab, [first_key], saved_board([saved_marker(10), saved_marker(3)], had_hint: true))
  tab.reload()
  win_first_nest(tab)
  expect advice_in(tab) == starred_truce
}

test "a hint outlasts a look at another nest, even if there's no room to save it" {
  tab = open_tab(first_link)
  tab.set_storage_full(true)
  tab.click("Hint")
  open_nest(tab, 2)
  tab.back()
  tab.set_storage_full(false)
  win_first_nest(tab)
  expect standings_in(tab)[0] == settled
}

test "a hint counts in a tab that hasn't heard of it yet" {
  tab = open_tab(first_link)
  store_debt(tab, first_key, "hinted", is_heard: false)
  win_first_nest(tab)
  expect standings_in(tab)[0] == settled
}

test "opening a ring saves nothing, so it's no trouble if there's no room" {
  tab = open_tab(first_link)
  expect tab.stored_keys(:local) == []
}

// The rest plays the first nest at random in two tabs, and judges each truce by a plain model.

type Happening = hint | truce | new_try

data Model {
  log: List<Happening> = [],
  is_left_settled: Bool = false,
  // Whether a hint has had a part in each tab's try, and in the one that the ring comes back with.
  is_helped: List<Bool> = [false, false],
  was_last_helped: Bool = false,
}

// A hint counts until the ring has been settled and then begun again.
fn Model.has_hint_counting(self) -> Bool {
  hint = @log.find_last_where(it => it == :hint) else return false
  until_truce = @log[hint..].find(:truce) else return true
  not @log[hint + until_truce..].has(:new_try)
}

fn is_at_start(tab: BrowserTab) -> Bool { (gaps(tab), owners(tab)) == ([0, 3], "??") }

fn Model.log_move(edit self, tab: BrowserTab, at: Size) {
  if @has_hint_counting() { @is_helped[at] = true }
  @is_left_settled = is_settled(tab)
  @was_last_helped = @is_helped[at] and not @is_left_settled
  if @is_left_settled { @log.push(:truce) }
}

fn Model.log_new_try(edit self, tab: BrowserTab, at: Size) {
  expect is_at_start(tab) and tab.is_disabled("Undo") and tab.is_disabled("Redo")
  @log.push(:new_try)
  (@is_left_settled, @is_helped[at]) = (false, false)
}

// Takes the next step toward a truce, or if there is one, takes an arc back.
fn step(tab: BrowserTab, at: Size, edit model: Model) {
  match owners(tab) {
    _ if gaps(tab)[0] != 8 => tab.press_in("Marker 1", "left")
    "??" => tab.press_in(css("#arc-1"), "p")
    "P?" => tab.press_in(css("#arc-2"), "m")
    else => tab.press_in(css("#arc-2"), "delete")
  }

  model.log_move(tab, at)
}

type Action = hint | step | solve | undo | redo | start_over | reload | hint_elsewhere

// Truces and new tries come up most, or nearly every try would have a hint.
const actions: List<Action> = Action.all + [:solve, :solve, :start_over]

// Returns the standing that's earned, if the action solves the ring.
fn act(tab: BrowserTab, at: Size, action: Action, edit model: Model) -> Text? {
  was_settled = is_settled(tab)
  match action {
    :hint => {
      tab.press_in("Marker 1", "h")
      if was_settled { return none }
      model.log.push(:hint)
      (model.is_helped[at], model.was_last_helped, model.is_left_settled) = (true, true, false)
    }
    :step => step(tab, at, edit model)
    :solve => {
      // A star is kept once it's earned, which would hide what this truce is worth.
      store_progress(tab, none)
      step(tab, at, edit model)
      while not is_settled(tab) { step(tab, at, edit model) }
      expect advice_in(tab).ends_with(starred) == not model.is_helped[at]
      return if model.is_helped[at] { "helped" } else { "unaided" }
    }
    :undo | :redo | :start_over => {
      button = match action {
        :undo => "Undo"
        :redo => "Redo"
        else => "Start over"
      }

      if tab.is_disabled(button) { return none }
      tab.press_in(button, "enter")
      if action == :start_over and was_settled {
        model.log_new_try(tab, at)
      } else {
        model.log_move(tab, at)
      }
    }
    :reload | :hint_elsewhere => {
      if action == :reload {
        tab.reload()
      } else {
        open_nest_by_keys(tab, 2)
        tab.press_in("Marker 1", "h")
        tab.back()
      }

      model.is_helped[at] = model.was_last_helped
      if model.is_left_settled { model.log_new_try(tab, at) }
    }
  }

  none
}

test "whatever is done in two tabs, a truce earns the star just if its try had no hint" {
  set_time_limit(120s)
  tabs = [open_tab(first_link), open_tab(first_link)]
  tabs[0].press_in("Sound", "enter")
  var rng = random.new(each(1, 2, 3, 4))
  var model = Model {}, earned = Set<Text>()
  for _ in 0..60 {
    at = Size(rng.below(2))
    standing = act(tabs[at], at, actions[rng.below(actions.size)], edit model) else continue
    expect stored_progress(tabs[at]) == saved_progress(["First Thaw"], standing)
    earned.add(standing)
  }

  expect earned.size == 2
}
