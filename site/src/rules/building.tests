import ./samples { random_ring, ring_of }

test "pebbles come and go a flock's worth at a time" {
  expect with_more(ring_of("rrr", 3), :gold) == ring_of("rrryyy", 3)
  expect with_fewer(ring_of("rbrrbr", 2), :red) == ring_of("rbrb", 2)
}

test "a ring can't be overfilled or emptied" {
  expect with_more(ring_of("r".repeat(28), 4), :red) is none
  expect with_fewer(ring_of("rr", 2), :red) is none
  expect with_fewer(ring_of("rr", 2), :blue) is none
}

test "when there isn't room, it's the largest share that shrinks" {
  ring = ring_of("rrrr" + "b".repeat(12) + "yy", 2)
  expect for_flock(ring, 4) == ring_of("r".repeat(8) + "b".repeat(16) + "yyyy", 4)
}

test "a larger flock keeps the same shares, as far as they fit" {
  expect for_flock(ring_of("rbrb", 2), 3) == ring_of("rrrbbb", 3)
  expect for_flock(ring_of("r".repeat(28) + "bb", 2), 4) == ring_of("r".repeat(24) + "bbbb", 4)
}

test "any ring can be refitted to any flock" (seed: u32, from: FlockSize, to: FlockSize) {
  expect shuffled(for_flock(random_ring(seed, from, 30), to), seed).flock_size == to
}
