// Plays the page at random, and after each action compares all that it shows with a plain model.
import random
import test_tabs { css, open_tab }
import ./rules/round { Round }
import ./rules/samples { puzzle_of }
import ./test_helpers/game_model { Game, expect_shows, play_at_random }

with test_tabs

test "the page shows just what's been played, on rings of all five colors" {
  set_time_limit(120s)
  (letters, flock_size) =
    each(("rrrgygrygyrkbbbgkbkryk", 2), ("kgybrrbygkrgkby", 3), ("rbygkgkrbyybrkgrkbgy", 4))
  tab = open_tab("/?ring={letters}&penguins={flock_size}")
  tab.press_in("Sound", "enter")
  var game = Game { rounds: [Round(puzzle_of(letters, flock_size))] }
  var rng = random.new(each(1, 2))

  var truces = 0
  for _ in 0..60 {
    play_at_random(tab, edit game, edit rng)
    if expect_shows(tab, game) { truces += 1 }
  }

  expect truces > 0
  for at, color in game.round().puzzle.ring.pebbles {
    expect tab.count(css(".pebbles > :nth-child({at + 1}) .pebble-{color.name}")) == 1
  }
}
