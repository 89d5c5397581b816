import ./ring { Color, FlockSize, Penguin }
import ./nests
import ./samples { full_ring, puzzle_of, random_ring, ring_of }

test "the allowance is the fewest cuts that will do" {
  expect puzzle_of("rrbb", 2).allowance == 2
  expect puzzle_of("rbrbrb", 3).allowance == 3

  // Each run of one color needs a cut inside it, and two penguins take an even number of arcs.
  expect puzzle_of("rrbbyy", 2).allowance == 4
  expect puzzle_of("rrbbyyggkk", 2).allowance == 6
  expect puzzle_of("rrrbbbyyyggg", 3).allowance == 8
}

test "a ring that takes more than eight cuts makes no puzzle" {
  expect Puzzle.solve(ring_of("rrrrbbbbyyyy", 4)) is none
}

// Tries every way to give each pebble to a penguin, with no thought of arcs, and keeps the fair
// ones.
fn fair_deals(ring: Ring) -> List<List<Penguin?>> {
  flock_size: Int = ring.flock_size
  var deals = List<List<Penguin?>>()
  for number in 0..flock_size.pow(ring.pebbles.size) {
    var counts = List.filled(flock_size, List.filled(Color.all.size, 0))
    var deal = List<Penguin?>()
    for at, color in ring.pebbles {
      penguin = number / flock_size.pow(at) % flock_size
      counts[penguin][Int(color)] += 1
      deal.push(Penguin.all[penguin])
    }

    if counts.all(count => count == counts[0]) { deals.push(deal) }
  }

  deals
}

fn cuts_in(deal: [Penguin?]) -> Int {
  List.filled_by(deal.size, at => Int(deal[at] != deal[(at + 1) % deal.size])).sum()
}

test "the search finds just what trying every deal finds" {
  (flock_size, size) = each((2, 12), (3, 9), (4, 8))
  ring = random_ring(u32(each(0..12)), flock_size, size)
  deals = fair_deals(ring)
  fewest = deals.map(deal => cuts_in(deal)).min() else panic("every ring has a fair deal")

  puzzle = Puzzle.solve(ring) else panic("a ring this small takes few cuts")
  found = puzzle.solutions.map(solution => solution.owners())
  best = deals.filter(deal => cuts_in(deal) == fewest)
  expect puzzle.allowance == fewest
  expect found.size == best.size and best.all(deal => found.has(deal))
}

// The fewest cuts that some deals take, and how many deals take just that many.
data Best { cuts: Int, deals: Int }

fn best_of(a: Best, b: Best) -> Best {
  if a.cuts == b.cuts { return Best { cuts: a.cuts, deals: a.deals + b.deals } }
  if a.cuts < b.cuts { a } else { b }
}

// What the penguins have so far, with five counts for each, and who took the last pebble.
data Piles { counts: [u8; 20], last: Int }

// A large ring has too many deals to try, so this counts them instead. It goes a pebble at a time,
// and merges the deals that have come to the same piles. It's none if they all take over 8 cuts.
fn best_deals(ring: Ring) -> Best? {
  flock_size: Int = ring.flock_size

  // Whoever has the first pebble, there are as many deals. So this only follows the first penguin.
  var start = Piles { counts: [0; 20], last: 0 }
  start.counts[Int(ring.pebbles[0])] = 1
  var reached = Map.of([start], piles => (piles, Best { cuts: 0, deals: flock_size }))

  for color in ring.pebbles[1..] {
    share = ring.pebbles.count(pebble => pebble == color) / flock_size
    var next = Map<Piles, Best>()
    for piles, best in reached {
      for penguin in 0..flock_size {
        pile = 5 * penguin + Int(color)
        cuts = best.cuts + Int(penguin != piles.last)
        if piles.counts[pile] == share or cuts > 8 { continue }

        var after = Piles { counts: piles.counts, last: penguin }
        after.counts[pile] += 1
        edit known = next.get_or_insert(after, Best { cuts, deals: 0 })
        known = best_of(known, Best { cuts, deals: best.deals })
      }
    }

    reached = next
  }

  var whole = Best { cuts: 8, deals: 0 }
  for piles, best in reached {
    whole = best_of(whole, Best { cuts: best.cuts + Int(piles.last != 0), deals: best.deals })
  }

  if whole.deals == 0 { none } else { whole }
}

// The solutions are all fair, so if as many different ones were found as there are, none is
// missing.
fn best_found(ring: Ring) -> Best? {
  puzzle = try Puzzle.solve(ring)
  Best { cuts: puzzle.allowance, deals: Set.of(puzzle.solutions.map(it => it.owners())).size }
}

test "counting the deals agrees with trying them all" {
  (flock_size, size) = each((2, 10), (3, 9), (4, 8))
  ring = random_ring(u32(each(0..4)), flock_size, size)
  cuts = fair_deals(ring).map(deal => cuts_in(deal))
  fewest = cuts.min() else panic("every ring has a fair deal")
  expect best_deals(ring) == Best { cuts: fewest, deals: cuts.count(it => it == fewest) }
}

test "the search finds every way to settle each nest" {
  ring = nests.all[each(0..nests.all.size)].ring
  expect best_found(ring) == best_deals(ring)
}

test "the search finds every solution of the largest rings" {
  ring = full_ring(u32(each(0..10)), each(2, 3, 4), each(1..=5))
  expect best_found(ring) == best_deals(ring)
}

test "a large ring is refused only if no deal takes as few as eight cuts" {
  (letters, flock_size, cuts) = each(
    ("rrrrrrbbbbbbyyyyyyggggggkkkkkk", 2, some(6)),
    ("rrrrrrrrrbbbbbbbbbyyyyyygggggg", 3, some(8)),
    ("rrrrrrbbbbbbyyyyyyggggggkkkkkk", 3, none),
    ("rrrrrrrrrrrrbbbbyyyyggggkkkk", 4, none),
  )
  ring = ring_of(letters, flock_size)
  expect best_deals(ring)?.cuts == cuts
  expect best_found(ring) == best_deals(ring)
}
