// Whether one ring is just another in disguise.
must not panic

import ./ring { Color, Ring }

// The harm is to be offered the same ring turned, flipped, recolored one for one, or all three.
pub spec fn is_disguise_of(ring: Ring, other: Ring) -> Bool {
  ring.flock_size == other.flock_size
    and ring.pebbles.size == other.pebbles.size
    and any turn in 0..other.pebbles.size {
      spec turned = other.pebbles[turn..] + other.pebbles[..turn]
      is_recolored(ring.pebbles, turned) or is_recolored(ring.pebbles, turned.reversed())
    }
}

// `paints` has a different new color for each old one.
spec fn is_recolored(pebbles: [Color], others: [Color]) -> Bool {
  any paints: List<Color> {
    paints.size == Color.all.size
      and paints.all_distinct(it => it)
      and pebbles == others.map(color => paints[Int(color)])
  }
}

pub fn is_repeat(ring: Ring, other: Ring) -> Bool {
  claim result or not is_disguise_of(ring, other)

  if ring.flock_size != other.flock_size or ring.pebbles.size != other.pebbles.size { return false }

  for turn in 0..other.pebbles.size {
    turned = other.pebbles[turn..] + other.pebbles[..turn]
    if has_pattern_of(ring.pebbles, turned) or has_pattern_of(ring.pebbles, turned.reversed()) {
      return true
    }
  }

  false
}

// Whether two pebbles are alike in one list just when they are in the other.
fn has_pattern_of(pebbles: [Color], others: [Color]) -> Bool {
  require pebbles.size == others.size
  claim result or not is_recolored(pebbles, others)

  for later in 1..pebbles.size {
    for earlier in 0..later {
      if (pebbles[earlier] == pebbles[later]) != (others[earlier] == others[later]) { return false }
    }
  }

  true
}
