// The changes that make a ring of one's own. Each gives a Ring, so it can always be shared evenly.
import random
import ./ring { Color, FlockSize, Ring, max_pebbles }

// Adds a pebble of this color for each penguin. It's none if there's no room.
pub fn with_more(ring: Ring, color: Color) -> Ring? {
  Ring.from_pebbles(ring.pebbles + List.filled(ring.flock_size, color), ring.flock_size)
}

// Takes away a pebble of this color for each penguin. It's none if there aren't any, or if they're
// all that's left.
pub fn with_fewer(ring: Ring, color: Color) -> Ring? {
  var pebbles = copy ring.pebbles
  for _ in 0..ring.flock_size { _ = pebbles.remove(try pebbles.find_last(color)) }
  Ring.from_pebbles(pebbles, ring.flock_size)
}

// Each penguin's share stays the same, except that the largest shares shrink if there isn't room.
pub fn for_flock(ring: Ring, flock_size: FlockSize) -> Ring {
  var shares = Color.all.map(color => ring.share(color))
  while shares.sum() * flock_size > max_pebbles {
    largest = shares.find_max_by(share => share) else never
    shares[largest] -= 1
  }

  pebbles = Color.all.flat_map(color => List.filled(shares[Int(color)] * flock_size, color))
  Ring.from_pebbles(pebbles, flock_size) else panic("each color was added for the whole flock")
}

pub fn swapped(ring: Ring, a: Size, b: Size) -> Ring {
  var pebbles = copy ring.pebbles
  pebbles.swap(a, b)
  Ring.from_pebbles(pebbles, ring.flock_size) else panic("a swap changes no count")
}

pub fn shuffled(ring: Ring, seed: Int) -> Ring {
  var pebbles = copy ring.pebbles, rng = random.new(seed)
  rng.shuffle(edit pebbles)
  Ring.from_pebbles(pebbles, ring.flock_size) else panic("a shuffle changes no count")
}
