// A plain model of the game in one tab, to play at random beside the page and compare with it.
import random
import test_tabs { BrowserTab, css }
import ../rules/fairness { is_fair }
import ../rules/hint { hint_for }
import ../rules/ring { Color, Penguin }
import ../rules/round { Round, Step }
import ./gestures { advice_in, gaps, owners, pins }

// Every round that's been reached, and which of them is on the board.
pub data Game { rounds: List<Round>, at: Size = 0 }

pub fn Game.round(self) -> Round { @rounds[@at] }

fn Game.change_to(edit self, take next: Round) {
  if next == @round() { return }
  @rounds.truncate(@at + 1)
  @rounds.push(next)
  @at += 1
}

fn Game.play(edit self, step: Step) { @change_to(@round().after(step)) }

pub fn Game.can_start_over(self) -> Bool { @round() != Round(@round().puzzle) }

type Action = nudge | give | pin | follow_hint | undo | redo | start_over

// Hints come up most, so that some games get as far as a truce.
const actions: List<Action> = Action.all + List.filled(8, Action.follow_hint)

fn give(tab: BrowserTab, edit game: Game, arc: Size, owner: Penguin?) {
  tab.press_in(css("#arc-{arc + 1}"), owner?.initial.lower_ascii() else "delete")
  game.play(:give(arc, owner))
}

fn toggle_pin(tab: BrowserTab, edit game: Game, marker: Size) {
  tab.press_in("Marker {marker + 1}", "p")
  game.play(if game.round().is_pinned(marker) { :unpin(marker) } else { :pin(marker) })
}

// Does one thing at random, on the page and in the model.
pub fn play_at_random(tab: BrowserTab, edit game: Game, edit rng: random.Rng) {
  division = game.round().division
  marker = Size(rng.below(division.markers.size))
  match actions[rng.below(actions.size)] {
    :nudge => {
      (key, direction) = [("right", 1), ("up", 1), ("left", -1), ("down", -1)][rng.below(4)]
      tab.press_in("Marker {marker + 1}", key)
      if game.round().is_pinned(marker) { return }

      var gap: Int = division.markers[marker].gap
      while division.is_cut_at(gap) {
        gap = (gap + direction).floor_mod(division.ring.pebbles.size)
      }

      game.play(:move(marker, gap))
    }
    :give => give(tab, edit game, marker, Penguin.all.get(rng.below(5)))
    :pin => toggle_pin(tab, edit game, marker)
    :follow_hint => {
      tab.press_in("Marker 1", "h")
      match hint_for(game.round())?.step {
        some(:move(hinted, gap)) => {
          tab.press_in("Move marker {hinted + 1} before pebble {gap + 1}", "enter")
          game.play(:move(hinted, gap))
        }
        some(:give(arc, owner)) => {
          words = "Give the arc after marker {arc + 1} to {owner?.label else "nobody"}."
          expect advice_in(tab).contains(words)
          give(tab, edit game, arc, owner)
        }
        some(:unpin(hinted)) => {
          expect advice_in(tab).contains("Unpin marker {hinted + 1}.")
          toggle_pin(tab, edit game, hinted)
        }
        some(:pin(_)) => panic("a hint put a pin in")
        none => expect tab.count(css(".hinted")) == 0
      }
    }
    :undo => {
      tab.press_in("Marker 1", "ctrl+z")
      if game.at > 0 { game.at -= 1 }
    }
    :redo => {
      tab.press_in("Marker 1", "ctrl+shift+z")
      if game.at + 1 < game.rounds.size { game.at += 1 }
    }
    :start_over => if game.can_start_over() {
      tab.press_in("Start over", "enter")
      start = Round(game.round().puzzle)
      if is_fair(division) { game = Game { rounds: [start] } } else { game.change_to(start) }
    }
  }
}

// This counts the pebbles for itself, by going back from each one to the marker behind it.
fn count_of(round: Round, penguin: Penguin, color: Color) -> Int {
  pebbles = round.puzzle.ring.pebbles
  var count = 0
  for at, pebble in pebbles {
    behind = round.division.markers.min_by(it => (at - it.gap).floor_mod(pebbles.size))
    if pebble == color and behind?.owner == penguin { count += 1 }
  }

  count
}

// Returns whether there's a truce.
pub fn expect_shows(tab: BrowserTab, game: Game) -> Bool {
  round = game.round()
  ring = round.puzzle.ring
  expect gaps(tab) == round.division.markers.map(marker => Int(marker.gap))
  expect owners(tab)
    == round.division.markers.map(marker => marker.owner?.initial else "?").join("")
  pinned = List.filled_by(round.puzzle.allowance, at => at).filter(at => round.is_pinned(at))
  expect pins(tab) == pinned.map(at => "{at + 1}")
  expect tab.is_enabled("Undo") == (game.at > 0)
  expect tab.is_enabled("Redo") == (game.at + 1 < game.rounds.size)

  var is_truce = true
  for penguin in Penguin.all[..ring.flock_size] {
    for color in Color.all {
      share = ring.pebbles.count(pebble => pebble == color) / ring.flock_size
      count = count_of(round, penguin, color)
      tally = css("#penguin-{penguin.name} .tally-{color.name}")
      expect tab.attribute(tally, "aria-label") == "{count} of {share} {color.name}"
      if count != share { is_truce = false }
    }
  }

  expect tab.count(css(".chick")) == Int(is_truce)
  is_truce
}
