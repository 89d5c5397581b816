// Why following the hints leads to a truce.
part of hint

// The most hints that it can still take: one for each pin to take out, one for each marker to move,
// and one for each arc to give.
spec fn hints_left(round: Round, solution: Division) -> Int {
  moves = round.puzzle.allowance - cuts_kept(solution, round.division)
  gifts = round.puzzle.allowance - if moves == 0 { gifts_kept(solution, round.division) } else { 0 }
  pins_lost(solution, round) + moves + gifts
}

// Following the hints never goes round in circles. It reaches a truce in at most two for each cut,
// and one for each pin that has to come out.
pub proof fn hints_lead_to_a_truce(round: Round) {
  claim if hint_for(round) is some(hint) {
    hints_left(round, hint.solution) >= 1
      and hints_left(round, hint.solution)
        <= 2 * round.puzzle.allowance + pins_lost(hint.solution, round)
      and if hint_for(round.after(hint.step)) is some(next) {
        hints_left(round.after(hint.step), next.solution) < hints_left(round, hint.solution)
      }
  }

  if hint_for(round) is some(hint) {
    step_comes_nearer(round, hint.step, hint.solution)
    pins_lost_after(round, hint.step, hint.solution)
    if hint_for(round.after(hint.step)) is some(next) {
      pins_lost_after(round, hint.step, next.solution)
      prove is_as_near(hint.solution, next.solution, round)
      prove is_as_near(next.solution, hint.solution, round.after(hint.step))
    }
  }
}
