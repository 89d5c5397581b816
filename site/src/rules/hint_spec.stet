// The terms that the claims in hint.stet are written in. None of this runs. Some of it looks like
// the code that it judges, and has to stay apart from that, so that one slip can't change both.
part of hint

// These say when a step leads toward a solution.

// A marker goes from a gap that the solution doesn't cut to a free one that it does. An arc is only
// handed over once the cuts are the solution's, and goes to the penguin who has it there. A pin
// only comes out of a gap that the solution doesn't cut.
spec fn belongs_to(solution: Division, step: Step, division: Division) -> Bool {
  match step {
    :move(marker, gap) => marker < division.markers.size
      and not solution.is_cut_at(division.markers[marker].gap)
      and solution.is_cut_at(gap)
      and not division.is_cut_at(gap)
    :give(arc, owner) => arc < division.markers.size
      and division.markers[arc].owner != owner
      and solution.markers.any(it => it.gap == division.markers[arc].gap and it.owner == owner)
      and has_cuts_of(division, solution)
      and has_cuts_of(solution, division)
    :pin(_) => false
    :unpin(marker) =>
      marker < division.markers.size and not solution.is_cut_at(division.markers[marker].gap)
  }
}

spec fn has_cuts_of(a: Division, b: Division) -> Bool {
  every marker in b.markers { a.is_cut_at(marker.gap) }
}

// No other move toward the solution would leave more arcs with the right penguins.
spec fn is_best_move(solution: Division, division: Division, marker: Size, gap: Size) -> Bool {
  solution.ring == division.ring
    and belongs_to(solution, :move(marker, gap), division)
    and every other: Size {
      every to: Size {
        if belongs_to(solution, :move(other, to), division) {
          gifts_kept(solution, division.moved(other, to))
            <= gifts_kept(solution, division.moved(marker, gap))
        }
      }
    }
}

// Whether one move puts every cut where the solution has it, and every arc with the right penguin.
spec fn is_one_move_from(solution: Division, division: Division) -> Bool {
  solution.ring == division.ring and any marker: Size {
    any gap: Size {
      belongs_to(solution, :move(marker, gap), division)
        and gifts_kept(solution, division.moved(marker, gap)) == division.markers.size
    }
  }
}

// These say how near a solution is to the player's board.

// How many of the player's pins are in gaps that a solution doesn't cut.
spec fn pins_lost(solution: Division, round: Round) -> Int {
  round.pins.count(gap => not solution.is_cut_at(gap))
}

spec fn keeps_pins(solution: Division, round: Round) -> Bool {
  every gap in round.pins { solution.is_cut_at(gap) }
}

// How many of the player's cuts a solution has too.
spec fn cuts_kept(solution: Division, division: Division) -> Int {
  division.markers.count(marker => solution.is_cut_at(marker.gap))
}

// How many of the player's arcs begin where one of a solution's does, and have the same owner.
spec fn gifts_kept(solution: Division, division: Division) -> Int {
  division.markers.count(marker => solution.markers.has(marker))
}

spec fn keeps_as_much(a: Division, b: Division, division: Division) -> Bool {
  cuts_kept(a, division) > cuts_kept(b, division)
    or (cuts_kept(a, division) == cuts_kept(b, division)
      and gifts_kept(a, division) >= gifts_kept(b, division))
}

spec fn is_as_near(a: Division, b: Division, round: Round) -> Bool {
  pins_lost(a, round) < pins_lost(b, round)
    or (pins_lost(a, round) == pins_lost(b, round) and keeps_as_much(a, b, round.division))
}

// Of the solutions that the search found, none is nearer, and none that's as near is one move away
// unless this one is too.
spec fn is_best_found(solution: Division, round: Round) -> Bool {
  round.puzzle.solutions.has(solution) and every found in round.puzzle.solutions {
    is_as_near(solution, found, round)
      and if is_as_near(found, solution, round) and is_one_move_from(found, round.division) {
        is_one_move_from(solution, round.division)
      }
  }
}

// These three are about all the solutions that there are, and not just those that the search found.
spec fn is_nearest(solution: Division, round: Round) -> Bool {
  every other: Division {
    if is_solution(other, round.puzzle.ring, round.puzzle.allowance) {
      is_as_near(solution, other, round)
    }
  }
}

spec fn pins_will_work(round: Round) -> Bool {
  any other: Division {
    is_solution(other, round.puzzle.ring, round.puzzle.allowance) and keeps_pins(other, round)
  }
}

spec fn cuts_will_work(round: Round) -> Bool {
  any other: Division {
    is_solution(other, round.puzzle.ring, round.puzzle.allowance)
      and has_cuts_of(other, round.division)
  }
}

// These say when the player is one slide from a truce.

// Whether moving a marker to this gap makes a truce, with every arc's owner left as it is.
spec fn is_winning_slide(division: Division, marker: Size, gap: Size) -> Bool {
  marker < division.markers.size
    and gap < division.ring.pebbles.size
    and is_fair(division.moved(marker, gap))
    and every arc, it in division.markers {
      division.moved(marker, gap).markers[arc].owner == it.owner
    }
}

spec fn has_winning_slide(round: Round) -> Bool {
  any marker: Size {
    any gap: Size {
      is_winning_slide(round.division, marker, gap) and not round.is_pinned(marker)
    }
  }
}
