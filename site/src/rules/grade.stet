// How hard a ring is, which goes by how few of its placings work.
must not panic

import json { Json }
import ./division { Division }
import ./puzzle { has_every_solution, is_solution, max_cuts }
import ./ring { Ring, max_pebbles }

part proofs/placings

pub table Grade | label: Str {
  gentle        | "Gentle"
  tricky        | "Tricky"
  fierce        | "Fierce"
}

Grade is Json

// A set of gaps, in clockwise order from the top.
pub type Placing = List<Size>

spec fn has_cuts(division: Division, placing: [Size]) -> Bool {
  placing.strictly_sorted((a, b) => a < b)
    and every gap: Size { placing.has(gap) == division.is_cut_at(gap) }
}

// This is about all the fair divisions that there are, and not just those that the search found.
pub spec fn works(placing: [Size], ring: Ring, allowance: Int) -> Bool {
  any division: Division {
    is_solution(division, ring, allowance) and has_cuts(division, placing)
  }
}

// How many ways there are to choose some of the gaps. The last is either cut or not.
spec fn choices(gaps: Int, cuts: Int) -> Int {
  require gaps >= 0, cuts >= 0
  decreases gaps

  if cuts == 0 { return 1 }
  if gaps == 0 { 0 } else { choices(gaps - 1, cuts - 1) + choices(gaps - 1, cuts) }
}

// Whether this is the grade that comes of listing all the placings that work, each just once.
pub spec fn is_exact(grade: Grade, ring: Ring, allowance: Size) -> Bool {
  opaque

  any working: List<Placing> {
    working.all_distinct(it => it)
      and (every placing: Placing { working.has(placing) == works(placing, ring, allowance) })
      and (grade == :gentle) == (250 * working.size >= choices(ring.pebbles.size, allowance))
      and (grade == :fierce) == (5000 * working.size < choices(ring.pebbles.size, allowance))
  }
}

pub fn grade_of(ring: Ring, allowance: Size, solutions: [Division]) -> Grade {
  require allowance <= max_cuts
  proved require every solution in solutions { is_solution(solution, ring, allowance) }
  proved require has_every_solution(solutions, ring, allowance)
  claim is_exact(result, ring, allowance)

  working = working_placings(solutions)
  prove every placing: Placing { working.has(placing) == works(placing, ring, allowance) } by {
    solutions_have_every_placing(ring, allowance, solutions, placing)
  }

  placings = count_placings(ring.pebbles.size, allowance)
  if i128(working.size) * 250 >= placings { return :gentle }
  if i128(working.size) * 5000 >= placings { :tricky } else { :fierce }
}

pub fn placing_of(division: Division) -> Placing {
  claim has_cuts(division, result)

  division.markers.map(marker => marker.gap).sorted()
}

// A placing counts once, however many of the solutions share it.
fn working_placings(solutions: [Division]) -> List<Placing> {
  claim result.all_distinct(it => it)
  claim every placing: Placing {
    result.has(placing) == any solution in solutions { placing_of(solution) == placing }
  }

  Set.of(solutions.map(solution => placing_of(solution))).into_list()
}

fn count_placings(gaps: Size, cuts: Size) -> Int {
  require gaps <= max_pebbles, cuts <= max_cuts
  claim result == choices(gaps, cuts)

  var ways = 1
  for placed in 0..cuts { ways = ways * (gaps - placed) / (placed + 1) }

  ways
}
