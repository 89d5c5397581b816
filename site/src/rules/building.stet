// The changes that make a ring of one's own. Each gives a Ring, so it can always be shared evenly.
must not panic

import random
import ./ring { Color, FlockSize, Ring, Share, max_pebbles }

spec fn count_in(pebbles: [Color], color: Color) -> Int { pebbles.count(pebble => pebble == color) }

spec fn others_in(pebbles: [Color], color: Color) -> [Color] {
  pebbles.filter(pebble => pebble != color)
}

spec fn has_changed_share(after: Ring, before: Ring, color: Color, change: Int) -> Bool {
  after.flock_size == before.flock_size and every other: Color {
    after.share(other) == before.share(other) + if other == color { change } else { 0 }
  }
}

spec fn keeps_order_of_others(after: Ring, before: Ring, color: Color) -> Bool {
  others_in(after.pebbles, color) == others_in(before.pebbles, color)
}

spec fn has_same_shares(a: Ring, b: Ring) -> Bool {
  every color: Color { a.share(color) == b.share(color) }
}

// Adds a pebble of this color for each penguin. It's none if there's no room.
pub fn with_more(ring: Ring, color: Color) -> Ring? {
  claim (result is none) == (ring.pebbles.size + ring.flock_size > max_pebbles)
  claim if result is some(more) { has_changed_share(more, ring, color, 1) }
  claim if result is some(more) { keeps_order_of_others(more, ring, color) }

  Ring.from_pebbles(ring.pebbles + List.filled(ring.flock_size, color), ring.flock_size)
}

// Takes away a pebble of this color for each penguin. It's none if there aren't any, or if they're
// all that's left.
pub fn with_fewer(ring: Ring, color: Color) -> Ring? {
  claim (result is none) == (ring.share(color) == 0 or ring.pebbles.size == ring.flock_size)
  claim if result is some(fewer) { has_changed_share(fewer, ring, color, -1) }
  claim if result is some(fewer) { keeps_order_of_others(fewer, ring, color) }

  var pebbles = copy ring.pebbles
  for taken in 0..ring.flock_size {
    invariant pebbles.size == ring.pebbles.size - taken
    invariant others_in(pebbles, color) == others_in(ring.pebbles, color)
    invariant every other: Color {
      count_in(pebbles, other)
        == count_in(ring.pebbles, other) - if other == color { taken } else { 0 }
    }

    _ = pebbles.remove(try pebbles.find_last(color))
  }

  proof size_goes_evenly(ring)
  prove pebbles.size == 0 or pebbles.size >= ring.flock_size
  prove every other: Color { count_in(pebbles, other) % ring.flock_size == 0 }
  Ring.from_pebbles(pebbles, ring.flock_size)
}

proof fn size_goes_evenly(ring: Ring) {
  claim ring.pebbles.size % ring.flock_size == 0

  prove ring.pebbles.size == Color.all.sum(color => count_in(ring.pebbles, color))
}

// Each penguin's share stays the same, except that the largest shares shrink if there isn't room.
pub fn for_flock(ring: Ring, flock_size: FlockSize) -> Ring {
  claim terminates
  claim result.flock_size == flock_size
  claim every color: Color { result.share(color) <= ring.share(color) }
  claim every color: Color { ring.share(color) == 0 or result.share(color) >= 1 }
  claim has_same_shares(result, ring) or result.pebbles.size + flock_size > max_pebbles

  prove ring.share(ring.pebbles[0]) >= 1
  var shares: List<Share> = Color.all.map(color => ring.share(color))
  while shares.sum() * flock_size > max_pebbles {
    invariant shares.sum() >= 1
    invariant every color: Color { ring.share(color) == 0 or shares[Int(color)] >= 1 }
    invariant every color: Color { shares[Int(color)] <= ring.share(color) }
    invariant (every color: Color { shares[Int(color)] == ring.share(color) })
      or (shares.sum() + 1) * flock_size > max_pebbles

    largest = shares.find_max_by(share => share) else never
    shares[largest] -= 1
  }

  ring_of_runs(shares, flock_size)
}

// A ring with all of each color's pebbles side by side.
fn ring_of_runs(shares: [Share], flock_size: FlockSize) -> Ring {
  proved require shares.size == Color.all.size and 1 <= shares.sum() * flock_size <= max_pebbles
  claim result.flock_size == flock_size and result.pebbles.size == shares.sum() * flock_size
  claim every color: Color { result.share(color) == shares[Int(color)] }

  pebbles = Color.all.flat_map(color => List.filled(shares[Int(color)] * flock_size, color))
  prove pebbles.size == shares.sum() * flock_size
  prove every color: Color { count_in(pebbles, color) == shares[Int(color)] * flock_size } by {
    prove every run: Color {
      count_in(List.filled(shares[Int(run)] * flock_size, run), color)
        == if run == color { shares[Int(color)] * flock_size } else { 0 }
    }

    cases color
  }

  prove every color: Color { count_in(pebbles, color) % flock_size == 0 }
  Ring.from_pebbles(pebbles, flock_size) else panic("each color was added for the whole flock")
}

pub fn swapped(ring: Ring, a: Size, b: Size) -> Ring {
  require a < ring.pebbles.size, b < ring.pebbles.size
  claim result.flock_size == ring.flock_size
  claim result.pebbles
    == ring.pebbles.with_item_at(a, ring.pebbles[b]).with_item_at(b, ring.pebbles[a])

  var pebbles = copy ring.pebbles
  pebbles.swap(a, b)
  Ring.from_pebbles(pebbles, ring.flock_size) else panic("a swap changes no count")
}

pub fn shuffled(ring: Ring, seed: Int) -> Ring {
  claim result.flock_size == ring.flock_size and is_permutation(result.pebbles, ring.pebbles)

  var pebbles = copy ring.pebbles, rng = random.new(seed)
  rng.shuffle(edit pebbles)
  Ring.from_pebbles(pebbles, ring.flock_size) else panic("a shuffle changes no count")
}
