// A half-played ring comes back with the board of its last move, whatever else is done in any tab.
import random
import test_tabs { BrowserTab, open_tab }
import ./rules/fairness { is_fair }
import ./rules/round { Round }
import ./rules/samples { puzzle_of }
import ./test_helpers/first_nest { first_link, win_first_nest, win_first_nest_by_keys }
import ./test_helpers/game_model { Game, expect_shows, play_at_random }
import ./test_helpers/gestures {
  Board, board_in, gaps, give_arc, is_settled, open_nest, open_nest_by_keys, owners, pins,
  place_marker,
}
import ./test_helpers/saves { first_key, saved_board, saved_marker, store_boards }

with test_tabs

test "a half-played ring is still there after a reload, or a look at another nest" {
  tab = open_tab("/")
  place_marker(tab, 1, 6)
  give_arc(tab, 2, "Mabel")
  if each(true, false) {
    tab.reload()
  } else {
    open_nest(tab, 2)
    tab.back()
  }

  expect (gaps(tab), owners(tab)) == ([6, 3], "?M")
}

test "Undo, Redo and Start over are saved too" {
  tab = open_tab("/")
  place_marker(tab, 1, 6)
  place_marker(tab, 1, 7)
  (buttons, gap) = each(("Undo", 6), ("Undo,Redo", 7), ("Start over", 0))
  for button in buttons.split(',') { tab.click(button) }
  tab.reload()
  expect gaps(tab) == [gap, 3]
}

test "saved markers are used only if they fit the ring and its allowance" {
  tab = open_tab("/")
  (board, wanted) = each(
    (saved_board([saved_marker(9), saved_marker(4, owner: "pip")]), [9, 4]),
    (saved_board([saved_marker(9), saved_marker(4, owner: "gus")]), [0, 3]),
    (saved_board([saved_marker(10), saved_marker(4)]), [0, 3]),
    (saved_board([saved_marker(4), saved_marker(4)]), [0, 3]),
    (saved_board([saved_marker(9), saved_marker(4), saved_marker(5)]), [0, 3]),
    (saved_board([`{"gap":-1`]), [0, 3]),
  )
  store_boards(tab, [first_key], board)
  tab.reload()
  expect gaps(tab) == wanted
}

test "a ring that was saved before there were pins opens as it was, with none" {
  tab = open_tab("/")
  markers = [saved_marker(2, owner: "pip"), saved_marker(5)]
  store_boards(tab, ["bbbyrrybryrrry/2"], saved_board(markers))
  tab.reload()
  open_nest(tab, 2)
  expect (gaps(tab), owners(tab)) == ([2, 5], "P?") and pins(tab) == []
}

test "a saved pin that has no marker is ignored" {
  tab = open_tab("/")
  markers = [saved_marker(9), saved_marker(4)]
  store_boards(tab, [first_key], saved_board(markers, pinned_gaps: [0, 4, 4, 99]))
  tab.reload()
  tab.press_in("Marker 1", "right")
  expect gaps(tab) == [0, 4] and pins(tab) == ["2"]
}

test "a second tab that plays nothing on a ring doesn't erase the first tab's work on it" {
  (first, second) = (open_tab("/"), open_tab("/"))
  place_marker(first, 1, 6)
  expect gaps(second) == [0, 3]
  for key in ["h", "ctrl+z", "ctrl+shift+z"] { second.press(key) }
  second.visit("/?ring=rrbb&penguins=2")
  place_marker(second, 1, 3)
  first.reload()
  expect gaps(first) == [6, 3]
}

test "a ring that was left in one tab goes on in another that was already open" {
  (first, second) = (open_tab("/"), open_tab("/?ring=rrbb&penguins=2"))
  place_marker(first, 1, 6)
  place_marker(second, 1, 3)
  open_nest(second, 1)
  expect gaps(second) == [6, 3]
}

test "Start over at an old truce keeps another tab's board until the next move" {
  set_time_limit(120s)
  older = open_tab(first_link)
  win_first_nest(older)
  later = open_tab(first_link)
  place_marker(later, 2, 5)
  later.press_in("Marker 2", "p")
  give_arc(later, 1, "Pip")

  older.click("Start over")
  expect board_in(older) == Board { gaps: [0, 3] }
  later.reload()
  expect board_in(later) == Board { gaps: [0, 5], owners: "P?", pins: ["2"] }

  place_marker(older, 1, 1)
  later.reload()
  expect board_in(later) == Board { gaps: [1, 3] }
}

// The next test leaves two tabs in each pair of states, and presses all but moves in the older.

const start_board = Board { gaps: [0, 3] }

type State = half_played | back_at_start | settled

fn play_until(tab: BrowserTab, state: State) {
  if state == :settled { return win_first_nest_by_keys(tab) }

  tab.press_in("Marker 1", "right")
  tab.press_in("Marker 1", "p")
  if state == :back_at_start { tab.press_in("Start over", "enter") }
}

// These are pressed in this order, so Hint comes both before a new try and in one.
type Press = hint | same_nest | new_try | hint_again | other_nest | reload

fn press(tab: BrowserTab, what: Press) {
  match what {
    :hint | :hint_again => tab.press_in("Marker 1", "h")
    :new_try => if is_settled(tab) { tab.press_in("Start over", "enter") }
    :same_nest => open_nest_by_keys(tab, 1)
    :other_nest => {
      open_nest_by_keys(tab, 2)
      for key in ["left", "h"] { tab.press_in("Marker 1", key) }
      tab.back()
    }
    :reload => tab.reload()
  }
}

test "whatever else is pressed in an older tab, a ring comes back with the board of its last move" {
  set_time_limit(120s)
  (older, later) = (open_tab(first_link), open_tab(first_link))
  older.press_in("Sound", "enter")
  play_until(older, each(State.all))
  play_until(later, each(State.all))
  kept = if is_settled(later) { start_board } else { board_in(later) }
  for what in Press.all {
    press(older, what)
    later.reload()
    expect board_in(later) == kept
  }
}

// The last test plays at random between visits, and compares the page with a plain model.

fn leave_and_return(tab: BrowserTab, address: Str, way: Int) {
  match way {
    0 => tab.reload()
    1 => {
      open_nest_by_keys(tab, 2)
      tab.press_in("Marker 1", "left")
      tab.back()
    }
    else => {
      // The same pebbles make another puzzle for another flock.
      tab.visit(address.replace("penguins=2", "penguins=4"))
      tab.press_in("Marker 1", "left")
      tab.visit(address)
    }
  }
}

test "however a ring is left, it comes back as it was, or afresh if there was a truce" {
  set_time_limit(120s)
  letters = "rbygkgkrbyybrkgrkbgy"
  address = "/?ring={letters}&penguins=2"
  tab = open_tab(address)
  tab.press_in("Sound", "enter")
  start = Round(puzzle_of(letters, 2))
  var game = Game { rounds: [start] }
  var rng = random.new(each(1, 2))

  var truces = 0
  for turn in 0..12 {
    for _ in 0..=rng.below(3) { play_at_random(tab, edit game, edit rng) }

    is_truce = is_fair(game.round().division)
    truces += Int(is_truce)
    leave_and_return(tab, address, turn % 3)
    game = Game { rounds: [if is_truce { start } else { game.round() }] }
    _ = expect_shows(tab, game)
    expect tab.is_enabled("Start over") == game.can_start_over()
  }

  expect 0 < truces < 12
}
