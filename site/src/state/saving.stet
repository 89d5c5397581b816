// What playing changes in each of four stores in the browser: the hints that count, the twelve's
// standings, Your nests and the half-played boards.
import ../rules/fairness { is_fair }
import ../rules/round { Round }
import ../rules/star { Event, earned }
import ./hint_cost
import ./progress
import ./unfinished
import ./your_nests

// Opening a ring, or beginning it again, may forgive its hint. It changes nothing else.
// This takes the whole round because the runtime walks a new puzzle the first time that one is
// passed on. That can take 0.15 seconds, which would otherwise fall on the first move.
pub fn save_beginning(round: Round, cause: Event) { hint_cost.update(round.puzzle.ring, cause) }

pub fn save_move(round: Round, was_won: Bool, is_at_start: Bool) {
  ring = round.puzzle.ring
  is_won = is_fair(round.division)

  // With no cut to spare, only a pin can change a settled board and leave it settled.
  hint_cost.update(ring, if was_won and is_won { :pin_settled } else { :move(is_won) })
  standing = earned(is_won, hint_cost.had_hint)
  if is_won { progress.record_truce(ring, standing) }
  your_nests.put_first(round.puzzle, standing)

  // A ring that's settled, or back at its start with no hint, begins afresh the next time.
  if is_won or (is_at_start and not hint_cost.had_hint) {
    unfinished.forget(ring)
  } else {
    unfinished.keep(round, hint_cost.had_hint)
  }
}

pub fn save_hint(round: Round) {
  hint_cost.update(round.puzzle.ring, :hint)
  unfinished.mark_hinted(Round(round.puzzle).division)
  your_nests.put_first(round.puzzle)
}
