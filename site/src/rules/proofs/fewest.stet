// Why the first allowance that has a solution is the fewest, and has them all.
part of puzzle

// Each penguin needs an arc.
proof fn takes_a_cut_for_each_penguin(division: Division) {
  require is_fair(division)
  claim division.markers.size >= division.ring.flock_size

  fair_means_all_are_served(division)
  pigeonhole(division.ring.flock(), penguin => some(penguin), division.markers.map(it => it.owner))
}

// Trimming leaves a fair division, so if none has fewer markers, it didn't take any away.
proof fn trimming_keeps_it_fair(division: Division, markers: [Marker]) {
  require is_fair(division), division.trims_to(markers)

  claim Division.from_markers(division.ring, markers) is some(trimmed) and is_fair(trimmed)
  claim markers.size <= division.markers.size
  claim if markers.size == division.markers.size {
    every marker in division.markers { markers.has(marker) }
  }

  pigeonhole(markers, it => it, division.markers)
  fair_means_all_are_served(division)
  if markers.is_empty() {
    prove every pebble in 0..division.ring.pebbles.size {
      division.owner_of(pebble) == division.owner_of(0)
    }
  }

  if Division.from_markers(division.ring, markers) is some(trimmed) {
    prove every pebble in 0..division.ring.pebbles.size {
      trimmed.owner_of(pebble) == division.owner_of(pebble)
    } by {
      trimming_keeps_owners(division, trimmed, pebble)
    }

    prove trimmed.handout() == division.handout()
  }
}
