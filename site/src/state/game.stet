// The round that's being played.
import ../rules/puzzle { Puzzle }
import ../rules/ring { Ring }
import ../rules/round { Round, Step }
import ./hand

pub var round = first_round()

fn first_round() -> Round {
  ring = Ring.parse("rrrrrrbbbb", 2) else never
  Round(Puzzle.solve(ring) else never)
}

pub fn play(step: Step) {
  hand.let_go()
  @round = @round.after(step)
}
