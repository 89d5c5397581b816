// The round that's on the table, and what the player can do to it.
import extra/undo { History }
import ../rules/fairness { is_fair }
import ../rules/hint { hint_for }
import ../rules/round { Round, Step }
import ../rules/star { Event }
import ./address
import ./hand
import ./saving
import ./sound
import ./unfinished

// Whatever changes the board within a try.
type Move = to(Round) | undo | redo

pub var round = unfinished.resume(Round(address.wanted_puzzle))

var history = History<Round>.new()
var wants_hint = false

pub live is_won = is_fair(@round.division)
pub live can_start_over = not @round.has_board_of(Round(@round.puzzle))
pub live can_undo = @history.can_undo()
pub live can_redo = @history.can_redo()

// The hint is worked out from the round, so it can't be left over from an earlier one.
pub live hinted: Step? = if @wants_hint { hint_for(@round)?.step } else { none }

task follow_address {
  restart on address.wanted_puzzle.ring

  start = Round(address.wanted_puzzle)
  begin(unfinished.resume(start), :open(unfinished.had_hint(start)))
}

pub fn play(step: Step) {
  before = @round
  change_to(before.after(step))
  sound.play_step(before, step, @round)
}

pub fn toggle_pin(marker: Size) {
  play(if @round.is_pinned(marker) { :unpin(marker) } else { :pin(marker) })
}

// Once the ring is settled, this begins a new try, and leaves any board that another tab has saved
// since. Until then it's a move like any other.
pub fn start_over() {
  start = Round(@round.puzzle)
  if @is_won { begin(start, :start_over_settled) } else { change_to(start) }
}

pub fn undo() { make_move(:undo) }

pub fn redo() { make_move(:redo) }

pub fn ask_for_hint() {
  hand.let_go()
  @wants_hint = true
  if not @is_won { saving.save_hint(@round) }
}

// Puts a round on the table, with nothing to undo or redo. This isn't a move.
fn begin(take next: Round, cause: Event) {
  clear_the_table()
  @history.clear()
  @round = next
  saving.save_beginning(@round, cause)
}

fn change_to(take next: Round) {
  if next.has_board_of(@round) { hand.let_go() } else { make_move(:to(next)) }
}

fn make_move(take move: Move) {
  clear_the_table()
  was_won = @is_won
  match take move {
    :to(next) => @history.record(replace(edit @round, next))
    :undo => if not @history.undo(edit @round) { return }
    :redo => if not @history.redo(edit @round) { return }
  }

  saving.save_move(@round, was_won, is_at_start: not @can_start_over)
}

fn clear_the_table() {
  hand.let_go()
  @wants_hint = false
}
