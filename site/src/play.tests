// Plays the page at random, and after each action compares all that it shows with a plain model.
import random
import test_tabs { BrowserTab, css, open_tab }
import ./rules/fairness { is_fair }
import ./rules/hint { hint_for }
import ./rules/ring { Color, Penguin }
import ./rules/round { Round, Step }
import ./rules/samples { puzzle_of }
import ./test_helpers/gestures { advice_in, gaps, open_nest_by_keys, owners, pins }

with test_tabs

// Every round that's been reached, and which of them is on the board.
data Game { rounds: List<Round>, at: Size = 0 }

fn Game.round(self) -> Round { @rounds[@at] }

fn Game.change_to(edit self, take next: Round) {
  if next == @round() { return }
  @rounds.truncate(@at + 1)
  @rounds.push(next)
  @at += 1
}

fn Game.play(edit self, step: Step) { @change_to(@round().after(step)) }

fn Game.can_start_over(self) -> Bool { @round() != Round(@round().puzzle) }

type Action = nudge | give | pin | follow_hint | undo | redo | start_over

// Hints come up most, so that some games get as far as a truce.
const actions: List<Action> = Action.all + List.filled(8, Action.follow_hint)

fn give(tab: BrowserTab, edit game: Game, arc: Size, owner: Penguin?) {
  tab.press_in(css("#arc-{arc + 1}"), owner?.initial.lower_ascii() else "delete")
  game.play(:give(arc, owner))
}

fn toggle_pin(tab: BrowserTab, edit game: Game, marker: Size) {
  tab.press_in("Marker {marker + 1}", "p")
  game.play(if game.round().is_pinned(marker) { :unpin(marker) } else { :pin(marker) })
}

fn act(tab: BrowserTab, edit game: Game, edit rng: random.Rng) {
  division = game.round().division
  marker = Size(rng.below(division.markers.size))
  match actions[rng.below(actions.size)] {
    :nudge => {
      (key, direction) = [("right", 1), ("up", 1), ("left", -1), ("down", -1)][rng.below(4)]
      tab.press_in("Marker {marker + 1}", key)
      if game.round().is_pinned(marker) { return }

      var gap: Int = division.markers[marker].gap
      while division.is_cut_at(gap) {
        gap = (gap + direction).floor_mod(division.ring.pebbles.size)
      }

      game.play(:move(marker, gap))
    }
    :give => give(tab, edit game, marker, Penguin.all.get(rng.below(5)))
    :pin => toggle_pin(tab, edit game, marker)
    :follow_hint => {
      tab.press_in("Marker 1", "h")
      match hint_for(game.round())?.step {
        some(:move(hinted, gap)) => {
          tab.press_in("Move marker {hinted + 1} before pebble {gap + 1}", "enter")
          game.play(:move(hinted, gap))
        }
        some(:give(arc, owner)) => {
          words = "Give the arc after marker {arc + 1} to {owner?.label else "nobody"}."
          expect advice_in(tab).contains(words)
          give(tab, edit game, arc, owner)
        }
        some(:unpin(hinted)) => {
          expect advice_in(tab).contains("Unpin marker {hinted + 1}.")
          toggle_pin(tab, edit game, hinted)
        }
        some(:pin(_)) => panic("a hint put a pin in")
        none => expect tab.count(css(".hinted")) == 0
      }
    }
    :undo => {
      tab.press_in("Marker 1", "ctrl+z")
      if game.at > 0 { game.at -= 1 }
    }
    :redo => {
      tab.press_in("Marker 1", "ctrl+shift+z")
      if game.at + 1 < game.rounds.size { game.at += 1 }
    }
    :start_over => if game.can_start_over() {
      tab.press_in("Start over", "enter")
      start = Round(game.round().puzzle)
      if is_fair(division) { game = Game { rounds: [start] } } else { game.change_to(start) }
    }
  }
}

// This counts the pebbles for itself, by going back from each one to the marker behind it.
fn count_of(round: Round, penguin: Penguin, color: Color) -> Int {
  pebbles = round.puzzle.ring.pebbles
  var count = 0
  for at, pebble in pebbles {
    behind = round.division.markers.min_by(it => (at - it.gap).floor_mod(pebbles.size))
    if pebble == color and behind?.owner == penguin { count += 1 }
  }

  count
}

// Returns whether there's a truce.
fn expect_shows(tab: BrowserTab, game: Game) -> Bool {
  round = game.round()
  ring = round.puzzle.ring
  expect gaps(tab) == round.division.markers.map(marker => Int(marker.gap))
  expect owners(tab)
    == round.division.markers.map(marker => marker.owner?.initial else "?").join("")
  pinned = List.filled_by(round.puzzle.allowance, at => at).filter(at => round.is_pinned(at))
  expect pins(tab) == pinned.map(at => "{at + 1}")
  expect tab.is_enabled("Undo") == (game.at > 0)
  expect tab.is_enabled("Redo") == (game.at + 1 < game.rounds.size)

  var is_truce = true
  for penguin in Penguin.all[..ring.flock_size] {
    for color in Color.all {
      share = ring.pebbles.count(pebble => pebble == color) / ring.flock_size
      count = count_of(round, penguin, color)
      tally = css("#penguin-{penguin.name} .tally-{color.name}")
      expect tab.attribute(tally, "aria-label") == "{count} of {share} {color.name}"
      if count != share { is_truce = false }
    }
  }

  expect tab.count(css(".chick")) == Int(is_truce)
  is_truce
}

test "the page shows just what's been played, on rings of all five colors" {
  set_time_limit(120s)
  (letters, flock_size) =
    each(("rrrgygrygyrkbbbgkbkryk", 2), ("kgybrrbygkrgkby", 3), ("rbygkgkrbyybrkgrkbgy", 4))
  tab = open_tab("/?ring={letters}&penguins={flock_size}")
  tab.press_in("Sound", "enter")
  var game = Game { rounds: [Round(puzzle_of(letters, flock_size))] }
  var rng = random.new(each(1, 2))

  var truces = 0
  for _ in 0..60 {
    act(tab, edit game, edit rng)
    if expect_shows(tab, game) { truces += 1 }
  }

  expect truces > 0
  for at, color in game.round().puzzle.ring.pebbles {
    expect tab.count(css(".pebbles > :nth-child({at + 1}) .pebble-{color.name}")) == 1
  }
}

fn leave_and_return(tab: BrowserTab, address: Str, way: Int) {
  match way {
    0 => tab.reload()
    1 => {
      open_nest_by_keys(tab, 2)
      tab.press_in("Marker 1", "left")
      tab.back()
    }
    else => {
      // The same pebbles make another puzzle for another flock.
      tab.visit(address.replace("penguins=2", "penguins=4"))
      tab.press_in("Marker 1", "left")
      tab.visit(address)
    }
  }
}

test "however a ring is left, it comes back as it was, or afresh if there was a truce" {
  set_time_limit(120s)
  letters = "rbygkgkrbyybrkgrkbgy"
  address = "/?ring={letters}&penguins=2"
  tab = open_tab(address)
  tab.press_in("Sound", "enter")
  start = Round(puzzle_of(letters, 2))
  var game = Game { rounds: [start] }
  var rng = random.new(each(1, 2))

  var truces = 0
  for turn in 0..12 {
    for _ in 0..=rng.below(3) { act(tab, edit game, edit rng) }

    is_truce = is_fair(game.round().division)
    truces += Int(is_truce)
    leave_and_return(tab, address, turn % 3)
    game = Game { rounds: [if is_truce { start } else { game.round() }] }
    _ = expect_shows(tab, game)
    expect tab.is_enabled("Start over") == game.can_start_over()
  }

  expect 0 < truces < 12
}
