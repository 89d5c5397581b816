// Why a puzzle's solutions have just the placings that work.
part of grade

pub proof fn solutions_have_every_placing(
  ring: Ring,
  allowance: Size,
  solutions: [Division],
  placing: Placing,
) {
  require every solution in solutions { is_solution(solution, ring, allowance) }
  require has_every_solution(solutions, ring, allowance)
  claim works(placing, ring, allowance)
    == any solution in solutions { placing_of(solution) == placing }

  prove every division: Division {
    if is_solution(division, ring, allowance) and has_cuts(division, placing) {
      any solution in solutions { placing_of(solution) == placing }
    }
  } by {
    if solutions.first_where(it => division.markers.all(marker => it.markers.has(marker)))
        is some(solution) {
      same_markers_same_placing(division, solution, placing)
    }
  }
}

proof fn same_markers_same_placing(division: Division, solution: Division, placing: Placing) {
  require has_cuts(division, placing), division.markers.size == solution.markers.size
  require every marker in division.markers { solution.markers.has(marker) }
  claim placing_of(solution) == placing

  pigeonhole(division.markers, it => it, solution.markers)
  same_members_sorted(placing_of(solution), placing, (a, b) => a < b)
}
