// The round that's being played.
import extra/undo { History }
import ../rules/fairness { is_fair }
import ../rules/hint { hint_for }
import ../rules/ring { Penguin }
import ../rules/round { Round, Step }
import ../rules/squawk { mood_of, speaker }
import ./address
import ./hand
import ./progress
import ./sound
import ./unfinished

pub var round = wanted_round().0

var history = History<Round>.new()
var wants_hint = false
var had_hint = false

pub live is_won = is_fair(@round.division)
pub live can_start_over = @round.division != Round(@round.puzzle).division
pub live can_undo = @history.can_undo()
pub live can_redo = @history.can_redo()

// The hint is worked out from the round, so it can't be left over from an earlier one.
pub live hinted: Step? = if @wants_hint { hint_for(@round)?.step } else { none }

task follow_address {
  restart on address.wanted_puzzle.ring

  clear_the_table()
  @history.clear()
  (@round, @had_hint) = wanted_round()
}

// The address's ring as it was left, and whether it had had a hint.
fn wanted_round() -> (Round, Bool) {
  start = Round(address.wanted_puzzle)
  attempt = unfinished.attempt_at(start.puzzle.ring) else return (start, false)
  resumed = start.with_markers(attempt.markers) else return (start, false)
  (resumed, attempt.had_hint)
}

pub fn play(step: Step) {
  penguin = speaker(@round, step)
  change_to(@round.after(step))
  make_noise(penguin)
}

pub fn start_over() { change_to(Round(@round.puzzle)) }

pub fn undo() {
  clear_the_table()
  if @history.undo(edit @round) { save() }
}

pub fn redo() {
  clear_the_table()
  if @history.redo(edit @round) { save() }
}

pub fn ask_for_hint() {
  hand.let_go()
  @wants_hint = true
  if @is_won { return }

  @had_hint = true
  if @can_start_over { save() }
}

fn change_to(take next: Round) {
  if next.division == @round.division { return hand.let_go() }

  clear_the_table()
  @history.record(replace(edit @round, next))
  if @is_won { progress.record_truce(@round.puzzle.ring, @had_hint) }
  save()
}

// A ring that's settled, or back at its start, begins afresh the next time.
fn save() {
  ring = @round.puzzle.ring
  if @is_won or not @can_start_over { return unfinished.forget(ring) }
  unfinished.keep(ring, unfinished.Attempt {
    markers: @round.division.markers,
    had_hint: @had_hint,
  })
}

fn clear_the_table() {
  hand.let_go()
  @wants_hint = false
}

fn make_noise(speaking: Penguin?) {
  if @is_won { return sound.fanfare() }

  penguin = speaking else return sound.clack()
  match mood_of(@round.division, penguin) {
    :short => sound.squawk(penguin)
    :overloaded => sound.clack()
    :content => sound.chirp(penguin)
  }
}
