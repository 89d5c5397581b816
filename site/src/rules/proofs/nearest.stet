// Why a hint heads for the nearest solution.
part of hint

proof fn cuts_match_both_ways(a: Division, b: Division) {
  require a.markers.size == b.markers.size
  claim if has_cuts_of(a, b) { has_cuts_of(b, a) }

  if has_cuts_of(a, b) {
    pigeonhole(b.markers, it => it.gap, a.markers.map(it => it.gap))
  }
}

proof fn marker_order_is_irrelevant(a: Division, b: Division) {
  require a.ring == b.ring

  spec is_alike = has_cuts_of(a, b) and every marker in a.markers { b.markers.has(marker) }
  claim if is_alike { is_fair(a) == is_fair(b) }

  if is_alike {
    prove every pebble in 0..a.ring.pebbles.size {
      a.markers[a.arc_of(pebble)] == b.markers[b.arc_of(pebble)]
    }

    prove a.handout() == b.handout()
  }
}

proof fn nearest_found_is_nearest(round: Round, solution: Division) {
  require every found in round.puzzle.solutions { is_as_near(solution, found, round) }
  claim is_nearest(solution, round)
  claim if pins_will_work(round) { keeps_pins(solution, round) }
  claim if cuts_will_work(round) {
    has_cuts_of(solution, round.division) and keeps_pins(solution, round)
  }

  spec division = round.division
  prove every other: Division {
    if is_solution(other, round.puzzle.ring, round.puzzle.allowance) {
      is_as_near(solution, other, round)
        and (keeps_pins(solution, round) or not keeps_pins(other, round))
        and (has_cuts_of(solution, division) or not has_cuts_of(other, division))
    }
  } by {
    if round.puzzle.solutions.first_where(it => other.markers.all(marker => it.markers.has(marker)))
        is some(found) {
      more_markers_keep_more(found, other, round)
      all_pins_are_kept(other, round)
      all_pins_are_kept(solution, round)
      all_cuts_are_kept(other, division)
      all_cuts_are_kept(solution, division)
    }
  }
}

proof fn more_markers_keep_more(a: Division, b: Division, round: Round) {
  require every marker in b.markers { a.markers.has(marker) }
  claim pins_lost(a, round) <= pins_lost(b, round)
  claim cuts_kept(a, round.division) >= cuts_kept(b, round.division)
  claim gifts_kept(a, round.division) >= gifts_kept(b, round.division)
}

proof fn all_pins_are_kept(solution: Division, round: Round) {
  claim pins_lost(solution, round) >= 0
  claim (pins_lost(solution, round) == 0) == keeps_pins(solution, round)
  claim if has_cuts_of(solution, round.division) { keeps_pins(solution, round) }
}

// Only the pin that comes out can make a difference to how many a solution loses.
proof fn pins_lost_after(round: Round, step: Step, solution: Division) {
  require round.allows(step), step is not :pin(_)

  spec is_freed = step is :unpin(marker)
    and round.is_pinned(marker)
    and not solution.is_cut_at(round.division.markers[marker].gap)
  claim pins_lost(solution, round.after(step)) == pins_lost(solution, round) - Int(is_freed)
}

proof fn all_cuts_are_kept(solution: Division, division: Division) {
  claim cuts_kept(solution, division) <= division.markers.size
  claim (cuts_kept(solution, division) == division.markers.size) == has_cuts_of(solution, division)
}

proof fn step_comes_nearer(round: Round, step: Step, solution: Division) {
  require solution.ring == round.puzzle.ring
  require round.allows(step), belongs_to(solution, step, round.division)
  require if step is :move(marker, _) { not round.is_pinned(marker) }

  spec before = round.division
  spec after = round.after(step).division
  claim if step is :move(_, _) {
    cuts_kept(solution, after) == cuts_kept(solution, before) + 1
  } else if step is :unpin(_) {
    cuts_kept(solution, before) < before.markers.size and after == before
  } else {
    cuts_kept(solution, before) == before.markers.size
      and cuts_kept(solution, after) == before.markers.size
      and gifts_kept(solution, after) == gifts_kept(solution, before) + 1
  }

  match step {
    :move(marker, gap) => {
      spec gaps = before.markers.map(it => it.gap)
      prove after.markers.map(it => it.gap) == gaps.with_item_at(marker, gap)
      prove cuts_kept(solution, after)
        == after.markers.map(it => it.gap).count(it => solution.is_cut_at(it))
    }
    :give(arc, owner) => {
      prove after.markers
        == before.markers.with_item_at(arc, Marker { gap: before.markers[arc].gap, owner })
    }
    :pin(_) | :unpin(_) => {}
  }
}

// The truce that a slide makes is among the nearest solutions, and a move toward it leaves every
// arc with the right penguin. So the move that's chosen does too.
proof fn winning_slide_is_hinted(round: Round, solution: Division, step: Step) {
  require is_best_found(solution, round), not is_fair(round.division)
  require round.allows(step), belongs_to(solution, step, round.division)
  require if step is :move(marker, gap) { is_best_move(solution, round.division, marker, gap) }
  require (step is :unpin(_)) != keeps_pins(solution, round)
  claim if has_winning_slide(round) and not cuts_will_work(round) {
    is_fair(round.after(step).division)
  }

  spec division = round.division
  prove every marker: Size {
    every gap: Size {
      if is_winning_slide(division, marker, gap)
          and not round.is_pinned(marker)
          and not cuts_will_work(round) {
        is_one_move_from(solution, division) and keeps_pins(solution, round)
      }
    }
  } by {
    winning_slide_is_not_missed(round, solution, marker, gap)
  }

  if step is :move(marker, gap) { best_move_finishes(solution, division, marker, gap) }
}

proof fn winning_slide_is_not_missed(round: Round, solution: Division, marker: Size, gap: Size) {
  require is_best_found(solution, round), not is_fair(round.division)
  require is_winning_slide(round.division, marker, gap), not cuts_will_work(round)
  require not round.is_pinned(marker)
  claim is_one_move_from(solution, round.division) and keeps_pins(solution, round)

  spec division = round.division
  spec won = division.moved(marker, gap)
  prove is_solution(won, round.puzzle.ring, round.puzzle.allowance)
  prove any found in round.puzzle.solutions { won.markers.all(it => found.markers.has(it)) }
  if round.puzzle.solutions.first_where(found => won.markers.all(it => found.markers.has(it)))
      is some(found) {
    slide_comes_all_the_way(division, found, marker, gap)
    prove keeps_pins(won, round)
    all_pins_are_kept(found, round)
    all_pins_are_kept(solution, round)
    all_cuts_are_kept(solution, division)
    gifts_are_cuts(solution, division)
    gifts_are_cuts(found, division)
    prove is_as_near(found, solution, round)
  }
}

proof fn slide_comes_all_the_way(division: Division, solution: Division, marker: Size, gap: Size) {
  require division.ring == solution.ring, division.markers.size == solution.markers.size
  require is_winning_slide(division, marker, gap), not is_fair(division)
  require every it in division.moved(marker, gap).markers { solution.markers.has(it) }
  claim gifts_kept(solution, division) >= division.markers.size - 1
  claim is_one_move_from(solution, division)

  spec won = division.moved(marker, gap)
  prove not division.is_cut_at(gap)
  cuts_match_both_ways(solution, won)
  prove not won.is_cut_at(division.markers[marker].gap)
  prove belongs_to(solution, :move(marker, gap), division)
  prove gifts_kept(solution, won) == division.markers.size
}

proof fn gifts_are_cuts(solution: Division, division: Division) {
  claim gifts_kept(solution, division) <= cuts_kept(solution, division)
}

proof fn best_move_finishes(solution: Division, division: Division, marker: Size, gap: Size) {
  require division.markers.size == solution.markers.size
  require is_best_move(solution, division, marker, gap)
  claim if is_one_move_from(solution, division) {
    is_fair(division.moved(marker, gap)) == is_fair(solution)
  }

  spec after = division.moved(marker, gap)
  if is_one_move_from(solution, division) {
    prove gifts_kept(solution, after) == after.markers.size
    prove every it in after.markers { solution.markers.has(it) }
    cuts_match_both_ways(solution, after)
    marker_order_is_irrelevant(after, solution)
  }
}
