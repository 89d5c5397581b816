// Why a hint heads for the nearest solution.
part of hint

proof fn cuts_match_both_ways(a: Division, b: Division) {
  require a.markers.size == b.markers.size
  claim if has_cuts_of(a, b) { has_cuts_of(b, a) }

  if has_cuts_of(a, b) {
    pigeonhole(b.markers, it => it.gap, a.markers.map(it => it.gap))
  }
}

proof fn marker_order_is_irrelevant(a: Division, b: Division) {
  require a.ring == b.ring

  spec is_alike = has_cuts_of(a, b) and every marker in a.markers { b.markers.has(marker) }
  claim if is_alike { is_fair(a) == is_fair(b) }

  if is_alike {
    prove every pebble in 0..a.ring.pebbles.size {
      a.markers[a.arc_of(pebble)] == b.markers[b.arc_of(pebble)]
    }

    prove a.handout() == b.handout()
  }
}

proof fn nearest_found_is_nearest(round: Round, solution: Division) {
  require every found in round.puzzle.solutions { is_as_near(solution, found, round.division) }
  claim is_nearest(solution, round)
  claim if cuts_will_work(round) { has_cuts_of(solution, round.division) }

  spec division = round.division
  prove every other: Division {
    if is_solution(other, round.puzzle.ring, round.puzzle.allowance) {
      is_as_near(solution, other, division)
        and (has_cuts_of(solution, division) or not has_cuts_of(other, division))
    }
  } by {
    if round.puzzle.solutions.first_where(it => other.markers.all(marker => it.markers.has(marker)))
        is some(found) {
      more_markers_keep_more(found, other, division)
      all_cuts_are_kept(other, division)
      all_cuts_are_kept(solution, division)
    }
  }
}

proof fn more_markers_keep_more(a: Division, b: Division, division: Division) {
  require every marker in b.markers { a.markers.has(marker) }
  claim cuts_kept(a, division) >= cuts_kept(b, division)
  claim gifts_kept(a, division) >= gifts_kept(b, division)
}

proof fn all_cuts_are_kept(solution: Division, division: Division) {
  claim cuts_kept(solution, division) <= division.markers.size
  claim (cuts_kept(solution, division) == division.markers.size) == has_cuts_of(solution, division)
}

proof fn step_comes_nearer(round: Round, step: Step, solution: Division) {
  require solution.ring == round.puzzle.ring
  require round.allows(step), belongs_to(solution, step, round.division)

  spec before = round.division
  spec after = round.after(step).division
  claim if step is :move(_, _) {
    cuts_kept(solution, after) == cuts_kept(solution, before) + 1
  } else {
    cuts_kept(solution, before) == before.markers.size
      and cuts_kept(solution, after) == before.markers.size
      and gifts_kept(solution, after) == gifts_kept(solution, before) + 1
  }

  match step {
    :move(marker, gap) => {
      spec gaps = before.markers.map(it => it.gap)
      prove after.markers.map(it => it.gap) == gaps.with_item_at(marker, gap)
      prove cuts_kept(solution, after)
        == after.markers.map(it => it.gap).count(it => solution.is_cut_at(it))
    }
    :give(arc, owner) => {
      prove after.markers
        == before.markers.with_item_at(arc, Marker { gap: before.markers[arc].gap, owner })
      prove not solution.markers.has(before.markers[arc])
        and solution.markers.has(after.markers[arc])
    }
  }
}
