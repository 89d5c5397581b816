// A ring that markers have cut into arcs, some of which may have been given to penguins.
//
// Gap n is just before pebble n. Each marker stands in a gap of its own, and begins an arc that
// runs clockwise to the next marker. So a marker and its arc have the same index.
must not panic

import json { Json }
import ./ring { Color, Penguin, Ring }

pub data Marker { gap: Size, owner: Penguin? = none }
Marker is Json

pub type Division { pub readonly ring: Ring, pub readonly markers: List<Marker> }
  claim @markers.size >= 1
  claim every marker in @markers { marker.gap < @ring.pebbles.size }
  claim every marker in @markers { may_own(@ring, marker.owner) }
  claim every i, a in @markers {
    every j, b in @markers { i == j or a.gap != b.gap }
  }

fn may_own(ring: Ring, owner: Penguin?) -> Bool {
  if owner is some(penguin) { ring.is_shared_by(penguin) } else { true }
}

spec fn can_stand(ring: Ring, markers: [Marker]) -> Bool {
  markers.size >= 1
    and (every marker in markers {
      marker.gap < ring.pebbles.size and may_own(ring, marker.owner)
    })
    and markers.all_distinct(marker => marker.gap)
}

pub fn Division.from_markers(ring: Ring, markers: [Marker]) -> Division? {
  claim (result is not none) == can_stand(ring, markers)
  claim if result is some(division) { division.ring == ring and division.markers == markers }

  if markers.is_empty() { return none }
  for i, marker in markers {
    if marker.gap >= ring.pebbles.size or not may_own(ring, marker.owner) { return none }
    if markers[..i].any(earlier => earlier.gap == marker.gap) { return none }
  }

  Division { ring, markers }
}

pub fn Division.is_cut_at(self, gap: Int) -> Bool { @markers.any(marker => marker.gap == gap) }

pub fn Division.free_gaps(self) -> List<Size> {
  claim every gap: Size {
    result.has(gap) == (gap < @ring.pebbles.size and not @is_cut_at(gap))
  }

  List.filled_by(@ring.pebbles.size, gap => Size(gap)).filter(gap => not @is_cut_at(gap))
}

// The first free gap that a marker comes to, where a direction of 1 is clockwise and -1 isn't.
pub fn Division.next_free_gap(self, marker: Size, direction: Int) -> Size? {
  require marker < @markers.size, direction == 1 or direction == -1
  claim (result is none) == @free_gaps().is_empty()
  claim if result is some(gap) { @free_gaps().has(gap) }

  @free_gaps().min_by(gap => direction * @steps_from(marker, gap))
}

// How many pebbles lie between a marker and this position, going clockwise.
fn Division.steps_from(self, marker: Size, position: Size) -> Int {
  require marker < @markers.size
  claim if position < @ring.pebbles.size {
    0 <= result < @ring.pebbles.size
      and (@markers[marker].gap + result) % @ring.pebbles.size == position
  }

  gap = @markers[marker].gap
  if position >= gap { position - gap } else { position - gap + @ring.pebbles.size }
}

pub fn Division.arc_length(self, arc: Size) -> Int {
  require arc < @markers.size
  claim every other, marker in @markers { other == arc or result <= @steps_from(arc, marker.gap) }
  claim result == @ring.pebbles.size
    or any other, marker in @markers { other != arc and result == @steps_from(arc, marker.gap) }

  var length: Int = @ring.pebbles.size
  for other, marker in @markers {
    if other != arc { length = min(length, @steps_from(arc, marker.gap)) }
  }

  length
}

pub fn Division.arc_has(self, arc: Size, pebble: Size) -> Bool {
  require arc < @markers.size

  @steps_from(arc, pebble) < @arc_length(arc)
}

// The arc that a pebble lies in, which is that of the nearest marker behind it.
pub fn Division.arc_of(self, pebble: Size) -> Size {
  require pebble < @ring.pebbles.size

  // Every pebble is in exactly one arc.
  claim result < @markers.size
  claim every arc in 0..@markers.size { @arc_has(arc, pebble) == (arc == result) }
  claim every arc in 0..@markers.size { @steps_from(result, pebble) <= @steps_from(arc, pebble) }

  var nearest: Size = 0
  for arc in 1..@markers.size {
    invariant every other in 0..arc { @steps_from(nearest, pebble) <= @steps_from(other, pebble) }

    if @steps_from(arc, pebble) < @steps_from(nearest, pebble) { nearest = arc }
  }

  nearest
}

// The colors along an arc, clockwise.
pub fn Division.arc_colors(self, arc: Size) -> List<Color> {
  require arc < @markers.size

  // These are the arc's own pebbles, in the ring's order.
  claim result.size == @arc_length(arc)
  claim every pebble, color in @ring.pebbles {
    if @arc_has(arc, pebble) { result[@steps_from(arc, pebble)] == color }
  }

  start = @markers[arc].gap
  List.filled_by(@arc_length(arc), step => @ring.pebbles[(start + step) % @ring.pebbles.size])
}

pub fn Division.owner_of(self, pebble: Size) -> Penguin? {
  require pebble < @ring.pebbles.size

  @markers[@arc_of(pebble)].owner
}

// Who has each pebble of the ring.
pub fn Division.owners(self) -> List<Penguin?> {
  List.filled_by(@ring.pebbles.size, pebble => @owner_of(pebble))
}

// Each pebble's color, and who has it.
pub fn Division.handout(self) -> List<(Color, Penguin?)> {
  // A pebble goes to the owner of the arc that it lies in.
  claim result.size == @ring.pebbles.size
  claim every pebble, color in @ring.pebbles { result[pebble] == (color, @owner_of(pebble)) }
  claim every pebble, color in @ring.pebbles {
    every arc, marker in @markers {
      if @arc_has(arc, pebble) { result[pebble] == (color, marker.owner) }
    }
  }

  owners = @owners()
  List.filled_by(owners.size, pebble => (@ring.pebbles[pebble], owners[pebble]))
}

// Gives an arc to a penguin, or takes it back. A penguin from outside the flock gets nothing.
pub fn Division.given(self, arc: Size, owner: Penguin?) -> Division {
  require arc < @markers.size
  claim result.ring == @ring
  claim result.markers
    == if may_own(@ring, owner) {
      @markers.with_item_at(arc, Marker { gap: @markers[arc].gap, owner })
    } else {
      @markers
    }

  var markers = @markers
  if may_own(@ring, owner) { markers[arc].owner = owner }
  Division { ring: @ring, markers }
}

// Moves a marker to a gap, unless that's taken. While it stays between its neighbors, the arcs on
// either side just grow and shrink. If it hops over one, the two arcs that it parted are joined,
// and go to whoever had the longer, or in a tie, the one behind it. Both halves of the arc where it
// lands stay with their owner.
pub fn Division.moved(self, marker: Size, gap: Size) -> Division {
  require marker < @markers.size, gap < @ring.pebbles.size
  claim result.ring == @ring and result.markers.size == @markers.size
  claim if @is_cut_at(gap) { result == self } else { result.markers[marker].gap == gap }
  claim every other, it in @markers { other == marker or result.markers[other].gap == it.gap }

  spec ahead = @markers[marker]
  spec rear = @arc_behind(marker)
  spec is_hop = not @is_cut_at(gap) and not @arc_has(marker, gap) and not @arc_has(rear, gap)
  spec heir = if @arc_length(rear) >= @arc_length(marker) { @markers[rear] } else { ahead }
  claim if not is_hop {
    every arc, it in @markers { result.markers[arc].owner == it.owner }
  }

  claim if is_hop {
    every pebble in 0..@ring.pebbles.size {
      if @arc_has(marker, pebble) or @arc_has(rear, pebble) {
        result.owner_of(pebble) == heir.owner
      }
    }
  }

  // Nobody loses or gains a pebble outside the two arcs that the marker parted.
  claim every pebble in 0..@ring.pebbles.size {
    @arc_has(marker, pebble)
      or @arc_has(rear, pebble)
      or result.owner_of(pebble) == @owner_of(pebble)
  }

  if @is_cut_at(gap) { return self }

  behind = @arc_behind(marker)
  landing = @arc_of(gap)
  var markers = @markers
  markers[marker].gap = gap
  if landing != marker and landing != behind {
    if @arc_length(marker) > @arc_length(behind) { markers[behind].owner = @markers[marker].owner }
    markers[marker].owner = @markers[landing].owner
  }

  Division { ring: @ring, markers }
}

// The arc that ends at this marker.
fn Division.arc_behind(self, marker: Size) -> Size {
  require marker < @markers.size
  claim result < @markers.size
  claim (@markers[result].gap + @arc_length(result)) % @ring.pebbles.size == @markers[marker].gap

  gap = @markers[marker].gap
  @arc_of(if gap == 0 { @ring.pebbles.size - 1 } else { gap - 1 })
}

// Whether the pebbles on the two sides of a gap have different owners.
pub spec fn Division.changes_hands_at(self, gap: Size) -> Bool {
  require gap < @ring.pebbles.size

  @owner_of(gap) != @owner_of(if gap == 0 { @ring.pebbles.size - 1 } else { gap - 1 })
}

// Whether these are its markers, in any order, less some that stand between arcs of one owner.
pub spec fn Division.trims_to(self, markers: [Marker]) -> Bool {
  markers.all_distinct(marker => marker.gap)
    and (every marker in markers { @markers.has(marker) })
    and every gap in 0..@ring.pebbles.size {
      not @changes_hands_at(gap) or markers.any(marker => marker.gap == gap)
    }
}

pub proof fn only_markers_change_hands(division: Division, gap: Size) {
  require gap < division.ring.pebbles.size
  claim if division.changes_hands_at(gap) { division.is_cut_at(gap) }
  claim every marker in division.markers {
    marker.gap != gap or marker.owner == division.owner_of(gap)
  }
}

pub proof fn trimming_keeps_owners(division: Division, trimmed: Division, pebble: Size) {
  require trimmed.ring == division.ring, division.trims_to(trimmed.markers)
  require pebble < division.ring.pebbles.size
  decreases trimmed.steps_from(trimmed.arc_of(pebble), pebble)
  claim trimmed.owner_of(pebble) == division.owner_of(pebble)

  only_markers_change_hands(trimmed, pebble)
  if not trimmed.is_cut_at(pebble) {
    trimming_keeps_owners(
      division,
      trimmed,
      if pebble == 0 { division.ring.pebbles.size - 1 } else { pebble - 1 },
    )
  }
}
