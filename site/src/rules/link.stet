// Reads the ring that a link gives, or says why it can't be played.
must not panic

import ./puzzle { Puzzle, max_cuts, takes_at_least }
import ./ring { Color, FlockSize, Ring, max_pebbles, pebbles_in }

pub type Fault = damaged | uneven | too_many_cuts
pub type Reading = playable(Puzzle) | refused(Fault)

pub fn read_link(letters: Str, penguins: Str) -> Reading {
  pebbles = pebbles_in(letters) else return :refused(:damaged)
  flock_size = penguins.to_int() else return :refused(:damaged)
  judge(pebbles, flock_size)
}

fn judge(pebbles: [Color], penguins: Int) -> Reading {
  // A ring is refused for the first of these faults that it has, and for no other.
  spec is_whole = 1 <= pebbles.size <= 30 and 2 <= penguins <= 4
  claim (result is :refused(:damaged)) == not is_whole
  claim (result is :refused(:uneven))
    == (is_whole and any color: Color { pebbles.count(it => it == color) % penguins != 0 })
  claim every ring: Ring {
    if ring.pebbles == pebbles and ring.flock_size == penguins {
      (result is :refused(:too_many_cuts)) == takes_at_least(ring, max_cuts + 1)
    }
  }

  claim if result is :playable(puzzle) {
    puzzle.ring.pebbles == pebbles and puzzle.ring.flock_size == penguins
  }

  flock_size = FlockSize.of(penguins) else return :refused(:damaged)
  if not (1 <= pebbles.size <= max_pebbles) { return :refused(:damaged) }
  ring = Ring.from_pebbles(pebbles, flock_size) else return :refused(:uneven)
  :playable(Puzzle.solve(ring) else return :refused(:too_many_cuts))
}
