// The changes that make a ring of one's own. Each gives a Ring, so it can always be shared evenly.
must not panic

import random
import ./ring { Color, FlockSize, Ring, Share, max_pebbles }

spec fn count_in(pebbles: [Color], color: Color) -> Int { pebbles.count(pebble => pebble == color) }

// Adds a pebble of this color for each penguin. It's none if there's no room.
pub fn with_more(ring: Ring, color: Color) -> Ring? {
  Ring.from_pebbles(ring.pebbles + List.filled(ring.flock_size, color), ring.flock_size)
}

// Takes away a pebble of this color for each penguin. It's none if there aren't any, or if they're
// all that's left.
pub fn with_fewer(ring: Ring, color: Color) -> Ring? {
  var pebbles = copy ring.pebbles
  for _ in 0..ring.flock_size { _ = pebbles.remove(try pebbles.find_last(color)) }
  Ring.from_pebbles(pebbles, ring.flock_size)
}

// Each penguin's share stays the same, except that the largest shares shrink if there isn't room.
pub fn for_flock(ring: Ring, flock_size: FlockSize) -> Ring {
  claim result.flock_size == flock_size

  prove ring.share(ring.pebbles[0]) >= 1
  var shares: List<Share> = Color.all.map(color => ring.share(color))
  while shares.sum() * flock_size > max_pebbles {
    invariant shares.size == Color.all.size
    invariant shares.sum() >= 1

    largest = shares.find_max_by(share => share) else never
    shares[largest] -= 1
  }

  pebbles = Color.all.flat_map(color => List.filled(shares[Int(color)] * flock_size, color))
  prove pebbles.size == shares.sum() * flock_size
  prove every color: Color { count_in(pebbles, color) == shares[Int(color)] * flock_size } by {
    prove every run: Color {
      count_in(List.filled(shares[Int(run)] * flock_size, run), color)
        == if run == color { shares[Int(color)] * flock_size } else { 0 }
    }

    cases color
  }

  Ring.from_pebbles(pebbles, flock_size) else panic("each color was added for the whole flock")
}

pub fn swapped(ring: Ring, a: Size, b: Size) -> Ring {
  require a < ring.pebbles.size, b < ring.pebbles.size

  var pebbles = copy ring.pebbles
  pebbles.swap(a, b)
  Ring.from_pebbles(pebbles, ring.flock_size) else panic("a swap changes no count")
}

pub fn shuffled(ring: Ring, seed: Int) -> Ring {
  var pebbles = copy ring.pebbles, rng = random.new(seed)
  rng.shuffle(edit pebbles)
  Ring.from_pebbles(pebbles, ring.flock_size) else panic("a shuffle changes no count")
}
