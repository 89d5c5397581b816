// Looks for a new ring of a given flock and grade. Shuffles are proposed, and solved to judge them.
must not panic

import json { Json }
import random
import ./grade { Grade, placing_of, solutions_have_every_placing, works }
import ./nests
import ./puzzle { Puzzle }
import ./repeat { is_disguise_of, is_repeat }
import ./ring { Color, FlockSize, Ring, Share }
import ./round { Round }

pub data Wish { flock_size: FlockSize, grade: Grade }
Wish is Json

const min_pebbles = 12
const min_colors = 2

// The page gives up after this many shuffles, or sooner if its time runs out.
pub const max_tries = 2000

// Tries this many shuffles. `listed` has the rings in Your nests.
pub fn find(wish: Wish, listed: [Ring], seed: Int, tries: Size) -> Puzzle? {
  claim terminates
  claim if result is some(puzzle) { grants(puzzle, wish) and is_new(puzzle.ring, listed) }

  var rng = random.new(seed)
  for _ in 0..tries {
    ring = propose(wish, edit rng) else continue
    puzzle = Puzzle.solve(ring) else continue
    if will_do(puzzle, wish, listed) { return puzzle }
  }

  none
}

spec fn grants(puzzle: Puzzle, wish: Wish) -> Bool {
  puzzle.ring.flock_size == wish.flock_size
    and puzzle.grade == wish.grade
    and puzzle.ring.pebbles.size >= 12
    and puzzle.ring.pebbles.any(pebble => pebble != puzzle.ring.pebbles[0])
    and not works(placing_of(Round(puzzle).division), puzzle.ring, puzzle.allowance)
}

spec fn is_new(ring: Ring, listed: [Ring]) -> Bool {
  (every nest in nests.all { not is_disguise_of(ring, nest.ring) })
    and every other in listed { not is_disguise_of(ring, other) }
}

fn will_do(puzzle: Puzzle, wish: Wish, listed: [Ring]) -> Bool {
  claim if result { grants(puzzle, wish) and is_new(puzzle.ring, listed) }

  ring = puzzle.ring
  ring.flock_size == wish.flock_size
    and puzzle.grade == wish.grade
    and ring.pebbles.size >= min_pebbles
    and ring.colors().size >= min_colors
    and not nests.all.any(nest => is_repeat(ring, nest.ring))
    and not listed.any(other => is_repeat(ring, other))
    and not starts_in_place(puzzle)
}

fn starts_in_place(puzzle: Puzzle) -> Bool {
  claim result == works(placing_of(Round(puzzle).division), puzzle.ring, puzzle.allowance)

  start = placing_of(Round(puzzle).division)
  proof solutions_have_every_placing(puzzle.ring, puzzle.allowance, puzzle.solutions, start)
  puzzle.solutions.any(solution => placing_of(solution) == start)
}

// How many pebbles are in each penguin's share, the fewest colors, and the chance that a pebble
// sticks to the last in the shuffle.
data Recipe { least: Share, most: Share, colors: Share, stickiness: F64 = 0.0 }

// These are quick to solve, and often have the grade. A plain shuffle is seldom Fierce for two.
table recipe_for(flock_size: FlockSize, grade: Grade) -> Recipe {
  2 | :gentle => Recipe { least: 6, most: 10, colors: 2 }
  2 | :tricky => Recipe { least: 8, most: 12, colors: 3 }
  2 | :fierce => Recipe { least: 11, most: 14, colors: 4, stickiness: 0.5 }
  3 | :gentle => Recipe { least: 4, most: 5, colors: 2 }
  3 | :tricky => Recipe { least: 5, most: 7, colors: 2 }
  3 | :fierce => Recipe { least: 6, most: 9, colors: 3 }
  _ | :gentle => Recipe { least: 3, most: 4, colors: 2 }
  _ | :tricky => Recipe { least: 3, most: 5, colors: 2 }
  _ | :fierce => Recipe { least: 4, most: 6, colors: 2 }
}

fn propose(wish: Wish, edit rng: random.Rng) -> Ring? {
  recipe = recipe_for(wish.flock_size, wish.grade)
  share = rng.between(recipe.least, recipe.most)
  colors = rng.sample(Color.all, rng.between(recipe.colors, min(share, Color.all.size)))
  var pebbles = List<Color>()
  for at in 0..share {
    pebbles.grow_by(wish.flock_size, colors.get(at) else try rng.choice(colors))
  }

  pebbles.sort_by(color => Int(color))
  Ring.from_pebbles(shuffled(pebbles, recipe.stickiness, edit rng), wish.flock_size)
}

fn shuffled(pebbles: [Color], stickiness: F64, edit rng: random.Rng) -> List<Color> {
  var clumps = List<List<Color>>()
  for pebble in pebbles {
    if clumps.is_empty() or not rng.chance(stickiness) { clumps.push([]) }
    clumps[clumps.size - 1].push(pebble)
  }

  rng.shuffle(edit clumps)
  clumps.flatten()
}
