// A ring that the page has solved, with the number of cuts that the player is allowed.
must not panic

import ./division { Division, Marker, trimming_keeps_owners }
import ./fairness { fair_means_all_are_served, is_fair }
import ./grade { Grade, grade_of, is_exact }
import ./ring { Ring }
import ./search

part proofs/fewest

// More markers than this are no fun to place, and slow to search for.
pub const max_cuts = 8

pub type Puzzle {
  pub readonly ring: Ring,
  pub readonly allowance: Size,
  pub readonly solutions: List<Division>,
  pub readonly grade: Grade,
}
  // The allowance is always enough: there's no puzzle without a solution to show for it.
  claim @solutions.size >= 1 and @allowance <= max_cuts
  claim every solution in @solutions {
    solution.ring == @ring and solution.markers.size == @allowance and is_fair(solution)
  }
  // No fewer cuts would do, and no solution is missing.
  claim takes_at_least(@ring, @allowance)
  claim has_every_solution(@solutions, @ring, @allowance)
  claim is_exact(@grade, @ring, @allowance)

pub spec fn takes_at_least(ring: Ring, cuts: Int) -> Bool {
  every division: Division {
    if division.ring == ring and is_fair(division) { division.markers.size >= cuts }
  }
}

// The markers may be in another order.
pub spec fn has_every_solution(solutions: [Division], ring: Ring, allowance: Int) -> Bool {
  every division: Division {
    if is_solution(division, ring, allowance) {
      any solution in solutions {
        every marker in division.markers { solution.markers.has(marker) }
      }
    }
  }
}

pub fn is_solution(division: Division, ring: Ring, allowance: Int) -> Bool {
  // The claims about every solution rest on this, so it mustn't leave any out.
  claim result
    == (is_fair(division) and division.ring == ring and division.markers.size == allowance)

  division.ring == ring and division.markers.size == allowance and is_fair(division)
}

// Sets the allowance to the fewest cuts that will do. It's none if that's more than `max_cuts`.
pub fn Puzzle.solve(ring: Ring) -> Puzzle? {
  claim if result is some(puzzle) { puzzle.ring == ring }
  claim (result is none) == takes_at_least(ring, max_cuts + 1)
  claim terminates

  prove every division: Division {
    if is_fair(division) { division.markers.size >= division.ring.flock_size }
  } by {
    takes_a_cut_for_each_penguin(division)
  }

  for allowance in ring.flock_size..max_cuts + 1 {
    // The search misses nothing, so an allowance that has been passed over is too small.
    invariant takes_at_least(ring, allowance)

    solutions = solutions_of(ring, allowance)
    if not solutions.is_empty() {
      return Puzzle { ring, allowance, solutions, grade: grade_of(ring, allowance, solutions) }
    }
  }

  none
}

fn solutions_of(ring: Ring, allowance: Size) -> List<Division> {
  proved require takes_at_least(ring, allowance)
  claim every solution in result { is_solution(solution, ring, allowance) }
  claim has_every_solution(result, ring, allowance)

  cuts = search.fair_cuts(ring, allowance)
  solutions = cuts
    .filter_map(markers => Division.from_markers(ring, markers))
    .filter(division => is_solution(division, ring, allowance))
  prove every division: Division {
    if is_solution(division, ring, allowance) {
      any solution in solutions {
        every marker in division.markers { solution.markers.has(marker) }
      }
    }
  } by {
    if cuts.first_where(it => division.trims_to(it)) is some(markers) {
      trimming_keeps_it_fair(division, markers)
    }
  }

  solutions
}
