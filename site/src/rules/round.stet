// A puzzle, and how far the player has got with it.
import ./division { Division, Marker }
import ./puzzle { Puzzle }
import ./ring { Penguin }

pub type Step = move(marker: Size, gap: Size) | give(arc: Size, owner: Penguin?)

pub type Round { pub readonly puzzle: Frozen<Puzzle>, pub readonly division: Division }
  // Whatever the player does, the pebbles stay in order, and there's a marker for each cut allowed.
  claim @division.ring == @puzzle.ring
  claim @division.markers.size == @puzzle.allowance

// The markers start out unevenly spread, since an even spread is often the answer.
pub fn Round.new(take puzzle: Puzzle) -> Round {
  count = puzzle.allowance
  spare = puzzle.ring.pebbles.size - count
  markers = List.filled_by(count, i => Marker { gap: i + i * spare / (count + 1) })
  division =
    Division.from_markers(puzzle.ring, markers) else panic("a solution has as many markers")
  Round { puzzle: Frozen.of(puzzle), division }
}

pub fn Round.after(self, step: Step) -> Round {
  claim result.puzzle == @puzzle

  division = match step {
    :move(marker, gap) => @division.moved(marker, gap)
    :give(arc, owner) => @division.given(arc, owner)
  }

  Round { puzzle: @puzzle, division }
}
