import random
import ./nests
import ./ring { FlockSize }
import ./samples { full_ring, random_ring, ring_of, shape_of }

test "nest 3 is repeated when it's flipped and recolored, but not for another flock" {
  expect is_repeat(ring_of("gggygyggyyyy", 3), nests.all[2].ring)
  expect not is_repeat(ring_of("gggygyggyyyy", 2), nests.all[2].ring)
}

test "a ring isn't repeated by one of another size, or by one that merges two of its colors" {
  (a, b) = each(("rrbb", "rrbbrrbb"), ("rrbbyy", "rrbbbb"), ("rrbb", "rbrb"))
  expect not is_repeat(ring_of(a, 2), ring_of(b, 2)) and not is_repeat(ring_of(b, 2), ring_of(a, 2))
}

test "a ring is repeated however it's turned, flipped and recolored" (
  seed: u32,
  flock_size: FlockSize,
) {
  ring = full_ring(seed, flock_size, 5)
  var rng = random.new(seed), paints = Color.all.list()
  rng.shuffle(edit paints)
  var pebbles = ring.pebbles.map(color => paints[Int(color)])
  pebbles.rotate_left(rng.below(pebbles.size))
  if rng.chance(0.5) { pebbles.reverse() }
  expect is_repeat(Ring.from_pebbles(pebbles, flock_size) else panic("no count has changed"), ring)
}

test "small rings repeat each other just when they have the same shape" {
  rings = List.filled_by(80, seed => random_ring(u32(seed), 2, 8))
  for a in rings {
    for b in rings { expect is_repeat(a, b) == (shape_of(a) == shape_of(b)) }
  }
}
