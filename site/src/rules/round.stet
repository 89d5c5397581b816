// A puzzle, and how far the player has got with it.
must not panic

import ./division { Division, Marker }
import ./puzzle { Puzzle }
import ./ring { Penguin }

pub type Step =
  | move(marker: Size, gap: Size)
  | give(arc: Size, owner: Penguin?)
  | pin(marker: Size)
  | unpin(marker: Size)

pub type Round {
  pub readonly puzzle: Frozen<Puzzle>,
  pub readonly division: Division,
  pub readonly pins: Set<Size> = Set(),  // The gaps whose markers are pinned.
}
  // Whatever the player does, the pebbles stay in order, and there's a marker for each cut allowed.
  claim @division.ring == @puzzle.ring
  claim @division.markers.size == @puzzle.allowance
  // No pin is ever left behind in an empty gap.
  claim every gap in @pins { @division.is_cut_at(gap) }

// The markers start out unevenly spread, since an even spread is often the answer.
pub fn Round.new(take puzzle: Puzzle) -> Round {
  // Every puzzle can be started, and all its arcs are then in the nest, with nothing pinned.
  claim result.puzzle == Frozen.of(puzzle) and result.pins.is_empty()
  claim every marker in result.division.markers { marker.owner is none }

  count = puzzle.allowance
  spare = puzzle.ring.pebbles.size - count
  proof pigeonhole_in_range(puzzle.solutions[0].markers, it => it.gap, 0, puzzle.ring.pebbles.size)
  markers = List.filled_by(count, i => Marker { gap: i + i * spare / (count + 1) })
  prove spare >= 0
  prove every i in 0..count { markers[i].gap < puzzle.ring.pebbles.size } by { cases count }
  prove every j in 0..count {
    every i in 0..j { markers[i].gap < markers[j].gap }
  }

  division =
    Division.from_markers(puzzle.ring, markers) else panic("a solution has as many markers")
  Round { puzzle: Frozen.of(puzzle), division }
}

// The same puzzle with these markers and no pins. It's none unless they fit its ring and allowance.
pub fn Round.with_markers(self, markers: [Marker]) -> Round? {
  claim (result is not none)
    == (markers.size == @puzzle.allowance
      and Division.from_markers(@puzzle.ring, markers) is not none)
  claim if result is some(round) {
    round.puzzle == @puzzle and round.division.markers == markers
  }

  if markers.size != @puzzle.allowance { return none }
  Round { puzzle: @puzzle, division: try Division.from_markers(@puzzle.ring, markers) }
}

// The same board with just the markers in these gaps pinned. A gap that has no marker is ignored.
pub fn Round.with_pins(self, gaps: [Size]) -> Round {
  claim result.puzzle == @puzzle and result.division == @division
  claim every gap: Size {
    result.pins.has(gap) == (gaps.has(gap) and @division.is_cut_at(gap))
  }

  Round { ..self, pins: Set.of(gaps.filter(gap => @division.is_cut_at(gap))) }
}

pub fn Round.is_pinned(self, marker: Size) -> Bool {
  require marker < @division.markers.size

  @pins.has(@division.markers[marker].gap)
}

// Whether the markers, the arcs' owners and the pins are all the same.
pub fn Round.has_board_of(self, other: Round) -> Bool {
  @division == other.division and @pins == other.pins
}

// Whether a step names a marker or an arc, and a gap, that this round has.
pub fn Round.allows(self, step: Step) -> Bool {
  match step {
    :move(marker, gap) => marker < @puzzle.allowance and gap < @puzzle.ring.pebbles.size
    :give(arc, _) => arc < @puzzle.allowance
    :pin(marker) | :unpin(marker) => marker < @puzzle.allowance
  }
}

pub fn Round.after(self, step: Step) -> Round {
  require @allows(step)
  claim result.puzzle == @puzzle

  // What's proved of moving a marker and of giving an arc holds for every step that's played.
  claim if step is :move(marker, gap) {
    result.division == if @is_pinned(marker) { @division } else { @division.moved(marker, gap) }
  }

  claim if step is :give(arc, owner) { result.division == @division.given(arc, owner) }

  // A pinned marker stays in its gap, whatever is played, and only its own step takes its pin out.
  claim every marker, it in @division.markers {
    if @is_pinned(marker) { result.division.markers[marker].gap == it.gap }
  }

  claim every marker in 0..@puzzle.allowance {
    result.is_pinned(marker)
      == (step == :pin(marker) or (@is_pinned(marker) and step != :unpin(marker)))
  }

  // Pinning or unpinning changes no cut and no arc's owner.
  claim if step is :pin(_) | :unpin(_) { result.division == @division }

  var division = @division, pins = @pins
  match step {
    :move(marker, gap) => if not @is_pinned(marker) { division = @division.moved(marker, gap) }
    :give(arc, owner) => division = @division.given(arc, owner)
    :pin(marker) => pins.add(@division.markers[marker].gap)
    :unpin(marker) => pins.swap_remove(@division.markers[marker].gap)
  }

  Round { puzzle: @puzzle, division, pins }
}
