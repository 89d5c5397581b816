import ./division { Marker }
import ./fairness { is_fair }
import ./nests
import ./puzzle { Puzzle }
import ./ring { FlockSize }
import ./samples { puzzle_of, random_ring }

// How many of a puzzle's placings work, and how many it has.
fn odds_of(puzzle: Puzzle) -> (Int, Int) {
  working = working_placings(puzzle.solutions)
  (working.size, count_placings(puzzle.ring.pebbles.size, puzzle.allowance))
}

test "a ring is graded by the share of its placings that work" {
  (letters, flock_size, cuts, odds, grade) = each(
    ("rrrbbbbrbbrr", 3, 4, (2, 495), Grade.gentle),
    ("grrbbgggbybyrbybrrry", 2, 4, (19, 4845), Grade.tricky),
    ("yrbgbggbbbbyyygrrrrr", 2, 4, (1, 4845), Grade.tricky),
    ("bbbrrrrrbbrbrrrrrbbr", 4, 5, (3, 15_504), Grade.fierce),
    ("ryyybbyrbrybbrybryryrbyyryyb", 4, 8, (2102, 3_108_105), Grade.tricky),
  )
  puzzle = puzzle_of(letters, flock_size)
  expect (puzzle.allowance, odds_of(puzzle), puzzle.grade) == (cuts, odds, grade)
}

test "a placing counts once, however many ways its arcs can be given out" {
  (number, odds) = each((4, (7, 495)), (6, (5, 1820)), (12, (35, 1_184_040)))
  puzzle = Puzzle.solve(nests.all[number - 1].ring) else panic("the nest takes too many cuts")
  expect odds_of(puzzle) == odds and puzzle.solutions.size > odds.0
}

// Tries every way to give out the arcs of the markers that have no owner yet.
fn can_be_given_out(division: Division, arc: Size) -> Bool {
  if arc == division.markers.size { return is_fair(division) }
  division.ring.flock().any(penguin => can_be_given_out(division.given(arc, penguin), arc + 1))
}

test "the odds are those that come of trying every placing" {
  (flock_size, size): (FlockSize, Int) = each((2, 12), (3, 9), (4, 8))
  ring = random_ring(u32(each(0..6)), flock_size, size)
  puzzle = Puzzle.solve(ring) else panic("a ring this small takes few cuts")
  var working = 0, placings = 0
  for bits in 0..1 << ring.pebbles.size {
    markers = List
      .filled_by(ring.pebbles.size, gap => Marker { gap })
      .filter(marker => (bits >> marker.gap) & 1 == 1)
    if markers.size != puzzle.allowance { continue }

    division = Division.from_markers(ring, markers) else panic("the markers fit")
    placings += 1
    working += Int(can_be_given_out(division, 0))
  }

  expect odds_of(puzzle) == (working, placings)
}
