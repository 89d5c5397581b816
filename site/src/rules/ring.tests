import ./samples { full_ring }

test "a ring knows its flock, its colors and each penguin's share" {
  ring = Ring.parse("rkrrkrkrr", 3) else panic("this ring can be shared")
  expect ring.flock() == [:pip, :mabel, :gus]
  expect ring.colors() == [:red, :black]
  expect Color.all.map(color => ring.share(color)) == [2, 0, 0, 0, 1]
  expect ring.letters() == "rkrrkrkrr"
}

test "a ring that can't be shared in whole pebbles is refused" {
  expect Ring.parse("rrrb", 2) is none
  expect Ring.parse("rrbb", 3) is none
  expect Ring.parse("", 2) is none
}

test "an unknown letter is refused" {
  expect Ring.parse("rrxx", 2) is none
  expect Ring.parse("rréé", 2) is none
}

test "a ring has at most 30 pebbles" {
  expect Ring.parse("r".repeat(30), 2) is not none
  expect Ring.parse("r".repeat(32), 2) is none
}

test "a ring's letters and its key read back as the same ring" (seed: u32, flock_size: FlockSize) {
  ring = full_ring(seed, flock_size, 5)
  expect Ring.parse(ring.letters(), flock_size) == ring
  expect Ring.from_key(ring.key()) == ring
}

test "a key that names no ring is refused" {
  expect Ring.from_key(each("", "rrbb", "rrbb/", "rrbb/1", "rrbb/3", "rrbb/2/2")) is none
}
