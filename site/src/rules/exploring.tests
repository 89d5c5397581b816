import ./hint { hint_for }
import ./samples { puzzle_of, ring_of, shape_of }

// Finds rings one after another, as if each were then listed, and checks them by other means.
fn find_many(wish: Wish, count: Int, tries: Size) -> List<Ring> {
  var listed = List<Ring>(), shapes = Set.of(nests.all.map(nest => shape_of(nest.ring)))
  for seed in 0..count {
    ring = find(wish, listed, seed, tries)?.ring else continue
    puzzle = Puzzle.solve(ring) else panic("the ring takes too many cuts")
    expect (ring.flock_size, puzzle.grade) == (wish.flock_size, wish.grade)
    expect ring.pebbles.size >= 12 and ring.colors().size >= 2
    expect hint_for(Round(puzzle))?.step is some(:move(_, _))
    is_new_shape = shapes.add(shape_of(ring))
    expect is_new_shape
    listed.push(ring)
  }

  listed
}

test "each of the nine choices gives 30 new rings in a row, which vary in their colors" {
  set_time_limit(120s)
  found = find_many(Wish { flock_size: each(2, 3, 4), grade: each(Grade.all) }, 30, max_tries)
  expect found.size == 30
  expect Set.of(found.map(ring => ring.colors())).size > 1
}

test "Gentle rings for four penguins grow scarce, and are still never repeated" {
  set_time_limit(120s)
  expect 60 < find_many(Wish { flock_size: 4, grade: :gentle }, 200, 100).size < 200
}

test "a ring won't do if it's too small or plain, starts in place, or repeats another" {
  wish = Wish { flock_size: 3, grade: :gentle }
  puzzle = puzzle_of("rrrbbbbrbbrr", 3)
  expect will_do(puzzle, wish, [])
  expect not will_do(puzzle, wish, [ring_of("ggkkgkkkkggg", 3)])
  expect not will_do(puzzle, Wish { ..wish, grade: :tricky }, [])
  expect not will_do(puzzle, Wish { ..wish, flock_size: 2 }, [])
  for letters in ["rrbrrbrrb", "rrrrrrrrrrrr", "gggygyggyyyy"] {
    expect not will_do(puzzle_of(letters, 3), wish, [])
  }
}

test "a ring won't do if its markers start in a placing that works, though it would once turned" {
  wish = Wish { flock_size: 4, grade: :gentle }
  expect hint_for(Round(puzzle_of("krkrrrbbbkbk", 4)))?.step is some(:give(_, _))
  expect not will_do(puzzle_of("krkrrrbbbkbk", 4), wish, [])
  expect will_do(puzzle_of("rkrrrbbbkbkk", 4), wish, [])
}
