// A ring that the page has solved, with the number of cuts that the player is allowed.
must not panic

import ./division { Division }
import ./fairness { is_fair }
import ./ring { Ring }
import ./search

// More markers than this are no fun to place, and slow to search for.
pub const max_cuts = 8

pub type Puzzle {
  pub readonly ring: Ring,
  pub readonly allowance: Size,
  pub readonly solutions: List<Division>,
}
  // The allowance is always enough: there's no puzzle without a solution to show for it.
  claim @solutions.size >= 1 and @allowance <= max_cuts
  claim every solution in @solutions { is_solution(solution, @ring, @allowance) }

pub fn is_solution(division: Division, ring: Ring, allowance: Int) -> Bool {
  division.ring == ring and division.markers.size == allowance and is_fair(division)
}

// Sets the allowance to the fewest cuts that will do. It's none if that's more than `max_cuts`.
pub fn Puzzle.solve(ring: Ring) -> Puzzle? {
  claim if result is some(puzzle) { puzzle.ring == ring }

  for allowance in ring.flock_size..=max_cuts {
    solutions = search.fair_cuts(ring, allowance)
      .filter_map(markers => Division.from_markers(ring, markers))
      .filter(division => is_solution(division, ring, allowance))
    if not solutions.is_empty() { return Puzzle { ring, allowance, solutions } }
  }

  none
}
