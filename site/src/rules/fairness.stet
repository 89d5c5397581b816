// Counts what each penguin has been given, and decides whether that's fair.
must not panic

import ./division { Division }
import ./ring { Color, Penguin }

// How many pebbles of a color this penguin has, or for none, how many are still in the nest.
pub fn count_owned(division: Division, owner: Penguin?, color: Color) -> Int {
  claim result == range_list(0, division.ring.pebbles.size).count(pebble => {
    division.ring.pebbles[pebble] == color and division.owner_of(pebble) == owner
  })

  count_in(division.handout(), owner, color)
}

fn count_in(handout: [(Color, Penguin?)], owner: Penguin?, color: Color) -> Int {
  handout.count(pebble => pebble.0 == color and pebble.1 == owner)
}

pub fn is_fair(division: Division) -> Bool {
  claim result == every penguin in division.ring.flock() {
    every color: Color {
      count_owned(division, penguin, color) == division.ring.share(color)
    }
  }

  handout = division.handout()
  division.ring.flock().all(penguin => {
    Color.all.all(color => count_in(handout, penguin, color) == division.ring.share(color))
  })
}

spec fn is_accounted_for(division: Division, color: Color) -> Bool {
  given = count_owned(division, :pip, color)
    + count_owned(division, :mabel, color)
    + (if division.ring.is_shared_by(:gus) { count_owned(division, :gus, color) } else { 0 })
    + (if division.ring.is_shared_by(:tilly) { count_owned(division, :tilly, color) } else { 0 })

  given + count_owned(division, none, color)
    == division.ring.pebbles.count(pebble => pebble == color)
}

// However the ring is cut and handed out, no pebble is lost and none is counted twice.
pub proof fn every_pebble_is_counted_once(division: Division, color: Color) {
  claim is_accounted_for(division, color)

  spec handout = division.handout()
  counts_add_up(handout, color)
  prove handout.map(pebble => pebble.0) == division.ring.pebbles
  prove every pebble in handout {
    if pebble.1 is some(penguin) { division.ring.is_shared_by(penguin) }
  }
}

proof fn counts_add_up(handout: [(Color, Penguin?)], color: Color) {
  claim handout.map(pebble => pebble.0).count(it => it == color)
    == count_in(handout, none, color)
      + count_in(handout, :pip, color)
      + count_in(handout, :mabel, color)
      + count_in(handout, :gus, color)
      + count_in(handout, :tilly, color)
}

// This is fairness as the penguins see it, with no mention of shares: nothing is left in the nest,
// and nobody has more of any color than anybody else.
pub proof fn fair_means_equal(division: Division) {
  claim is_fair(division) == every color: Color {
    count_owned(division, none, color) == 0 and every a in division.ring.flock() {
      every b in division.ring.flock() {
        count_owned(division, a, color) == count_owned(division, b, color)
      }
    }
  }

  prove every color: Color {
    has_even_shares(division, color) == is_level(division, color)
  } by {
    shares_are_level(division, color)
  }
}

spec fn has_even_shares(division: Division, color: Color) -> Bool {
  every penguin in division.ring.flock() {
    count_owned(division, penguin, color) == division.ring.share(color)
  }
}

spec fn is_level(division: Division, color: Color) -> Bool {
  count_owned(division, none, color) == 0 and every a in division.ring.flock() {
    every b in division.ring.flock() {
      count_owned(division, a, color) == count_owned(division, b, color)
    }
  }
}

proof fn shares_are_level(division: Division, color: Color) {
  claim has_even_shares(division, color) == is_level(division, color)

  every_pebble_is_counted_once(division, color)
  prove division.ring.flock().has(:pip) and division.ring.flock().has(:mabel)
}

// In a fair division, every pebble is with one of the flock, and each of them has some.
pub proof fn fair_means_all_are_served(division: Division) {
  require is_fair(division)
  claim every pebble in 0..division.ring.pebbles.size {
    division.owner_of(pebble) is some(owner) and division.ring.flock().has(owner)
  }

  claim every penguin in division.ring.flock() {
    any pebble in 0..division.ring.pebbles.size { division.owner_of(pebble) == penguin }
  }

  fair_means_equal(division)
  prove every penguin in division.ring.flock() {
    count_owned(division, penguin, division.ring.pebbles[0]) >= 1
  }

  prove every pebble, color in division.ring.pebbles {
    count_owned(division, none, color) == 0 and division.handout()[pebble].1 is not none
  }
}
