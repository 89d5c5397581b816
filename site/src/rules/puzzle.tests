import ./ring { Color, FlockSize, Penguin }
import ./samples { puzzle_of, random_ring, ring_of }

test "the allowance is the fewest cuts that will do" {
  expect puzzle_of("rrbb", 2).allowance == 2
  expect puzzle_of("rbrbrb", 3).allowance == 3

  // Each run of one color needs a cut inside it, and two penguins take an even number of arcs.
  expect puzzle_of("rrbbyy", 2).allowance == 4
  expect puzzle_of("rrbbyyggkk", 2).allowance == 6
  expect puzzle_of("rrrbbbyyyggg", 3).allowance == 8
}

test "a ring that takes more than eight cuts makes no puzzle" {
  expect Puzzle.solve(ring_of("rrrrbbbbyyyy", 4)) is none
}

// Tries every way to give each pebble to a penguin, with no thought of arcs, and keeps the fair
// ones.
fn fair_deals(ring: Ring) -> List<List<Penguin?>> {
  flock_size: Int = ring.flock_size
  var deals = List<List<Penguin?>>()
  for number in 0..flock_size.pow(ring.pebbles.size) {
    var counts = List.filled(flock_size, List.filled(Color.all.size, 0))
    var deal = List<Penguin?>()
    for at, color in ring.pebbles {
      penguin = number / flock_size.pow(at) % flock_size
      counts[penguin][Int(color)] += 1
      deal.push(Penguin.all[penguin])
    }

    if counts.all(count => count == counts[0]) { deals.push(deal) }
  }

  deals
}

fn cuts_in(deal: [Penguin?]) -> Int {
  List.filled_by(deal.size, at => Int(deal[at] != deal[(at + 1) % deal.size])).sum()
}

test "the search finds just what trying every deal finds" {
  (flock_size, size) = each((2, 12), (3, 9), (4, 8))
  ring = random_ring(u32(each(0..12)), flock_size, size)
  deals = fair_deals(ring)
  fewest = deals.map(deal => cuts_in(deal)).min() else panic("every ring has a fair deal")

  puzzle = Puzzle.solve(ring) else panic("a ring this small takes few cuts")
  found = puzzle.solutions.map(solution => solution.owners())
  best = deals.filter(deal => cuts_in(deal) == fewest)
  expect puzzle.allowance == fewest
  expect found.size == best.size and best.all(deal => found.has(deal))
}
