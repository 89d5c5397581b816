// What a move or a hint changes in each of the browser's four stores: the hints that count, the
// twelve's standings, Your nests and the half-played boards.
import ../rules/fairness { is_fair }
import ../rules/round { Round }
import ../rules/star { earned }
import ./hints
import ./progress
import ./unfinished
import ./your_nests

pub fn save_move(round: Round, was_won: Bool, is_at_start: Bool) {
  ring = round.puzzle.ring
  is_won = is_fair(round.division)

  // With no cut to spare, only a pin can change a settled board and leave it settled.
  hints.note(ring, if was_won and is_won { :pin_settled } else { :move(is_won) })
  standing = earned(is_won, hints.had_hint)
  if is_won { progress.record_truce(ring, standing) }
  your_nests.put_first(round.puzzle, standing)

  // A ring that's settled, or back at its start with no hint, begins afresh the next time.
  if is_won or (is_at_start and not hints.had_hint) {
    unfinished.forget(ring)
  } else {
    unfinished.keep(round, hints.had_hint)
  }
}

pub fn save_hint(round: Round) {
  hints.note(round.puzzle.ring, :hint)
  unfinished.note_hint(Round(round.puzzle).division)
  your_nests.put_first(round.puzzle)
}
