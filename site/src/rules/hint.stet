// Suggests one step toward the solution that's nearest to what the player has done so far.
//
// This file has the code that runs. hint_spec.stet defines the terms that its claims use.
must not panic

import ./division { Division, Marker }
import ./fairness { is_fair }
import ./puzzle { is_solution }
import ./round { Round, Step }

part hint_spec, proofs/nearest, proofs/truce

pub data Hint { step: Step, solution: Division }

// How much of the player's board a solution keeps. Greater is nearer, and each field counts for
// more than all those after it. The pins come first, since the player is sure of them.
data Nearness {
  pins: Int,
  cuts: Int,
  gifts: Int,  // Arcs that begin at one of the solution's cuts, and are with the right penguin.
}

Nearness is Ordered

// How much good a move does. Greater is better, and each field counts for more than all those after
// it. The first two are needed because a hop can take an arc from its owner.
data Merit {
  gifts: Int,  // The arcs that it leaves with the right penguins.
  keeps_owners: Bool,
  earliness: Int,  // Minus the marker's index, so that the first marker wins.
  shortness: Int,  // Minus the distance that it goes, so that the nearest gap wins.
}

Merit is Ordered

pub fn hint_for(round: Round) -> Hint? {
  claim terminates
  claim (result is none) == is_fair(round.division)
  claim if result is some(hint) {
    is_solution(hint.solution, round.puzzle.ring, round.puzzle.allowance)
      and belongs_to(hint.solution, hint.step, round.division)
      and round.allows(hint.step)
  }

  // A hint never moves a pinned marker. If any solution keeps all the pins, so does the hint's, and
  // following the hint leaves them in. Only if none does is the player told to take one out.
  claim if result?.step is some(:move(marker, _)) { not round.is_pinned(marker) }
  claim if result is some(hint) {
    if pins_will_work(round) {
      keeps_pins(hint.solution, round) and round.after(hint.step).pins == round.pins
    } else {
      hint.step is :unpin(marker) and round.is_pinned(marker)
    }
  }

  // No solution keeps more of the player's pins, or as many and more of the cuts, or as many of
  // both and more of the gifts.
  claim if result is some(hint) { is_nearest(hint.solution, round) }

  claim if result is some(hint) and hint.step is :move(marker, gap) {
    is_best_move(hint.solution, round.division, marker, gap)
  }

  // A player whose cuts already work is never told to move a marker, or to unpin one.
  claim if cuts_will_work(round) { result?.step is not some(:move(_, _) | :unpin(_)) }

  // Otherwise, a player who is one slide from a truce gets a hint that makes one.
  claim if result is some(hint) and has_winning_slide(round) and not cuts_will_work(round) {
    is_fair(round.after(hint.step).division)
  }

  division = round.division
  if is_fair(division) { return none }

  solution = nearest_solution(round)
  proof marker_order_is_irrelevant(division, solution)
  proof nearest_found_is_nearest(round, solution)
  step = next_unpin(round, solution)
    else next_move(division, solution)
    else try next_gift(division, solution)
  proof winning_slide_is_hinted(round, solution, step)
  Hint { step, solution }
}

// Among solutions that are equally near, it's the one whose next move does the most good.
fn nearest_solution(round: Round) -> Division {
  claim is_best_found(result, round)

  best = round.puzzle.solutions.map(it => nearness(round, it)).max() else never
  nearest = round.puzzle.solutions.filter(it => nearness(round, it) == best)
  nearest.max_by(it => merit_of_next_move(round.division, it)) else never
}

fn nearness(round: Round, solution: Division) -> Nearness {
  claim result.pins == round.pins.size - pins_lost(solution, round)
  claim result.cuts == cuts_kept(solution, round.division)
  claim result.gifts == gifts_kept(solution, round.division)

  Nearness {
    pins: round.pins.count(gap => solution.is_cut_at(gap)),
    cuts: round.division.markers.count(marker => solution.is_cut_at(marker.gap)),
    gifts: count_gifts(round.division, solution),
  }
}

fn count_gifts(division: Division, solution: Division) -> Int {
  claim result == gifts_kept(solution, division)

  division.markers.count(marker => solution.markers.has(marker))
}

// If the cuts are already a solution's, there's no move to tell it apart from another.
const no_move = Merit { gifts: 0, keeps_owners: true, earliness: 0, shortness: 0 }

fn merit_of_next_move(division: Division, solution: Division) -> Merit {
  require division.ring == solution.ring, division.markers.size == solution.markers.size
  claim result.gifts <= division.markers.size
  claim (result.gifts == division.markers.size) == is_one_move_from(solution, division)

  some(:move(marker, gap)) = next_move(division, solution) else return no_move
  merit(division, solution, marker, gap)
}

// Frees a pinned marker that's out of place.
fn next_unpin(round: Round, solution: Division) -> Step? {
  claim (result is none) == keeps_pins(solution, round)
  claim if result is some(step) {
    belongs_to(solution, step, round.division)
      and step is :unpin(marker)
      and round.is_pinned(marker)
  }

  markers = round.division.markers
  :unpin(try markers.find_where(it => round.pins.has(it.gap) and not solution.is_cut_at(it.gap)))
}

// Sends a marker that's out of place to a gap that needs one.
fn next_move(division: Division, solution: Division) -> Step? {
  require division.ring == solution.ring, division.markers.size == solution.markers.size
  claim if result is some(step) {
    step is :move(_, _) and belongs_to(solution, step, division)
  } else {
    has_cuts_of(division, solution) and has_cuts_of(solution, division)
  }

  claim if result is some(:move(marker, gap)) { is_best_move(solution, division, marker, gap) }

  proof cuts_match_both_ways(division, solution)
  moves = moves_toward(division, solution)
  prove every move in moves { belongs_to(solution, :move(move.0, move.1), division) }
  (marker, gap) = try moves.max_by(((from, to)) => merit(division, solution, from, to))
  :move(marker, gap)
}

// Each marker that's out of place, with each gap that needs one.
fn moves_toward(division: Division, solution: Division) -> List<(Size, Size)> {
  claim every marker: Size {
    every gap: Size {
      result.has((marker, gap)) == belongs_to(solution, :move(marker, gap), division)
    }
  }

  missing = solution.markers.filter(it => not division.is_cut_at(it.gap))
  var moves = List<(Size, Size)>()
  for at, stray in division.markers {
    invariant every marker: Size {
      every gap: Size {
        moves.has((marker, gap))
          == (marker < at and belongs_to(solution, :move(marker, gap), division))
      }
    }

    if not solution.is_cut_at(stray.gap) { moves += missing.map(it => (at, it.gap)) }
  }

  moves
}

fn merit(division: Division, solution: Division, marker: Size, gap: Size) -> Merit {
  require marker < division.markers.size, gap < division.ring.pebbles.size
  claim result.gifts == gifts_kept(solution, division.moved(marker, gap))

  after = division.moved(marker, gap)
  keeps_owners = after.markers.map(it => it.owner) == division.markers.map(it => it.owner)
  way = distance(division.markers[marker].gap, gap, division.ring.pebbles.size)
  Merit { gifts: count_gifts(after, solution), keeps_owners, earliness: -marker, shortness: -way }
}

// How far apart two gaps are, the short way round a ring of this size.
fn distance(a: Size, b: Size, size: Size) -> Int { min((a - b).abs(), size - (a - b).abs()) }

fn next_gift(division: Division, solution: Division) -> Step? {
  proved require has_cuts_of(division, solution) and has_cuts_of(solution, division)
  claim if result is some(step) {
    belongs_to(solution, step, division)
  } else {
    every marker in division.markers { solution.markers.has(marker) }
  }

  arc = try division.markers.find_where(it => not solution.markers.has(it))
  wanted = try solution.markers.first_where(it => it.gap == division.markers[arc].gap)
  :give(arc, wanted.owner)
}
