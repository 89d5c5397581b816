// The round that's being played.
import extra/undo { History }
import ../rules/fairness { is_fair }
import ../rules/hint { hint_for }
import ../rules/round { Round, Step }
import ../rules/star { Standing }
import ./address
import ./hand
import ./hints
import ./progress
import ./sound
import ./unfinished
import ./your_nests

pub var round = wanted_round().0

var history = History<Round>.new()
var wants_hint = false

pub live is_won = is_fair(@round.division)
pub live can_start_over = not @round.has_board_of(Round(@round.puzzle))
pub live can_undo = @history.can_undo()
pub live can_redo = @history.can_redo()

// The hint is worked out from the round, so it can't be left over from an earlier one.
pub live hinted: Step? = if @wants_hint { hint_for(@round)?.step } else { none }

task follow_address {
  restart on address.wanted_puzzle.ring

  clear_the_table()
  @history.clear()
  (resumed, had_hint) = wanted_round()
  @round = resumed
  hints.note(@round.puzzle.ring, :open(had_hint))
}

// The address's ring as it was left, and whether it had had a hint.
fn wanted_round() -> (Round, Bool) {
  start = Round(address.wanted_puzzle)
  attempt = unfinished.attempt_at(start.puzzle.ring) else return (start, false)
  resumed = start.with_markers(attempt.markers) else return (start, false)
  (resumed.with_pins(attempt.pinned_gaps), attempt.had_hint)
}

pub fn play(step: Step) {
  before = @round
  change_to(before.after(step))
  sound.play_step(before, step, @round)
}

pub fn toggle_pin(marker: Size) {
  play(if @round.is_pinned(marker) { :unpin(marker) } else { :pin(marker) })
}

// Once the ring is settled, this begins a new try, and leaves any board that another tab has saved
// since. Until then it's a move like any other.
pub fn start_over() {
  start = Round(@round.puzzle)
  if not @is_won { return change_to(start) }

  clear_the_table()
  @history.clear()
  @round = start
  hints.note(@round.puzzle.ring, :start_over_settled)
}

pub fn undo() {
  clear_the_table()
  was_won = @is_won
  if @history.undo(edit @round) { save_move(was_won) }
}

pub fn redo() {
  clear_the_table()
  was_won = @is_won
  if @history.redo(edit @round) { save_move(was_won) }
}

pub fn ask_for_hint() {
  hand.let_go()
  @wants_hint = true
  if @is_won { return }

  hints.note(@round.puzzle.ring, :hint)
  unfinished.note_hint(Round(@round.puzzle).division)
  your_nests.put_first(@round.puzzle)
}

fn change_to(take next: Round) {
  if next.has_board_of(@round) { return hand.let_go() }

  clear_the_table()
  was_won = @is_won
  @history.record(replace(edit @round, next))
  save_move(was_won)
}

// A ring that's settled, or back at its start with no hint, begins afresh the next time.
fn save_move(was_won: Bool) {
  ring = @round.puzzle.ring

  // With no cut to spare, only a pin can change a settled board and leave it settled.
  hints.note(ring, if was_won and @is_won { :pin_settled } else { :move(@is_won) })
  if @is_won { progress.record_truce(ring, hints.had_hint) }
  your_nests.put_first(@round.puzzle, standing())
  if @is_won or not (@can_start_over or hints.had_hint) { return unfinished.forget(ring) }
  unfinished.keep(ring, unfinished.Attempt {
    markers: @round.division.markers,
    had_hint: hints.had_hint,
    pinned_gaps: @round.pins.keys(),
  })
}

// What this try has earned so far.
fn standing() -> Standing {
  if not @is_won { return :disputed }
  if hints.had_hint { :helped } else { :unaided }
}

fn clear_the_table() {
  hand.let_go()
  @wants_hint = false
}
