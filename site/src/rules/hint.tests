import ./nests
import ./ring { FlockSize, Penguin }
import ./puzzle { Puzzle }
import ./samples { puzzle_of, random_ring }

// This ring can only be shared by cutting it at gaps 2 and 6. The markers start at 0 and 3.
fn two_runs() -> Round { Round(puzzle_of("rrrrbbbb", 2)) }

test "a marker that's out of place is sent to the nearest cut that's missing" {
  expect hint_for(two_runs().after(:move(0, 7)))?.step == :move(0, 6)
  expect hint_for(two_runs().after(:move(0, 1)))?.step == :move(0, 2)
}

test "a marker that's in place is left there" {
  expect hint_for(two_runs().after(:move(0, 2)))?.step == :move(1, 6)
}

test "once the cuts are right, a hint goes along with the arcs that have been given" {
  cut = two_runs().after(:move(0, 2)).after(:move(1, 6))
  expect hint_for(cut.after(:give(0, :pip)))?.step == :give(1, :mabel)
  expect hint_for(cut.after(:give(0, :mabel)))?.step == :give(1, :pip)
  expect hint_for(cut.after(:give(0, :mabel)).after(:give(1, :pip))) is none
}

test "cuts that work are left alone, even if the gifts suit other cuts better" {
  // The markers are at 0, 1, 3 and 5. Moving the first to 2 would make all three gifts right.
  cut = Round(puzzle_of("rrbbyy", 2)).after(:move(3, 5)).after(:move(2, 3))
  given = cut.after(:give(1, :mabel)).after(:give(2, :mabel)).after(:give(3, :pip))
  expect hint_for(given)?.step == :give(0, :mabel)
}

test "from any muddle, the hints reach a truce, moving each marker and giving each arc at most once" (
  seed: u32,
  flock_size: FlockSize,
  muddle: List<(u8, u8, Penguin?)>,
) {
  ring = random_ring(seed, flock_size, 14)
  var round = Round(Puzzle.solve(ring) else return)
  cuts = round.puzzle.allowance
  for (marker, gap, owner) in muddle {
    round = round.after(:move(marker % cuts, gap % ring.pebbles.size))
    round = round.after(:give(marker % cuts, owner))
  }

  var moved = Set<Size>(), given = Set<Size>()
  while hint_for(round) is some(hint) {
    match hint.step {
      :move(marker, _) => expect moved.add(marker)
      :give(arc, _) => expect given.add(arc)
      :pin(_) | :unpin(_) => panic("nothing is pinned")
    }

    round = round.after(hint.step)
  }

  expect is_fair(round.division)
}

fn nest_at(number: Int, markers: [(Size, Penguin?)]) -> Round {
  puzzle = Puzzle.solve(nests.all[number - 1].ring) else panic("the nest takes too many cuts")
  Round(puzzle).with_markers(markers.map(((gap, owner)) => Marker { gap, owner }))
    else panic("the markers don't fit")
}

test "a player who is one slide from a truce is shown that slide" {
  round = nest_at(10, [(2, :mabel), (8, :gus), (15, :pip), (19, :pip), (14, :mabel), (17, :gus)])
  expect is_fair(round.after(:move(2, 16)).division)
  expect hint_for(round)?.step == :move(2, 16)
}

test "a hint doesn't hop a marker, and spoil an arc that's right, where sliding would do" {
  var round = nest_at(9, [(0, :pip), (6, :mabel), (21, :mabel), (13, :pip)])
  for _ in 0..3 { round = round.after(hint_for(round)?.step else break) }

  expect is_fair(round.division)
}

test "of two solutions that are equally near, a hint heads for the one with the shorter slide" {
  round = nest_at(3, [(1, :gus), (9, :pip), (6, :mabel)])
  expect hint_for(round)?.step == :move(0, 2)
}

test "a hint heads for a solution that keeps the pin, and moves another marker" {
  // The markers start at gaps 0 and 4, and any two opposite gaps will do.
  round = Round(puzzle_of("rbrbrbrbrbrb", 2))
  expect hint_for(round.after(:pin(0)))?.step == :move(1, 6)
  expect hint_for(round.after(:pin(1)))?.step == :move(0, 10)
}

test "a pin counts for more than the cuts that aren't pinned" {
  // One solution cuts at gaps 0, 3, 6 and 9. The only one that has gap 2 cuts at 2, 4, 6 and 10.
  round = nest_at(4, [(2, none), (3, none), (6, none), (9, none)])
  expect hint_for(round)?.step == :move(0, 0)
  expect hint_for(round.after(:pin(0)))?.step == :move(1, 4)
}

test "if no solution keeps all the pins, a hint names one that's in the way" {
  round = two_runs().after(:move(0, 2)).after(:pin(0)).after(:pin(1))
  expect hint_for(round)?.step == :unpin(1)
  expect hint_for(round.after(:unpin(1)))?.step == :move(1, 6)
}

test "the hints reach a truce around any pins, and take out as few as will do" (
  seed: u32,
  flock_size: FlockSize,
  muddle: List<(u8, u8, Penguin?, Bool)>,
) {
  ring = random_ring(seed, flock_size, 14)
  var round = Round(Puzzle.solve(ring) else return)
  cuts = round.puzzle.allowance
  for (marker, gap, owner, is_pinned) in muddle {
    round = round.after(:move(marker % cuts, gap % ring.pebbles.size))
    round = round.after(:give(marker % cuts, owner))
    if is_pinned { round = round.after(:pin(marker % cuts)) }
  }

  pins = round.pins.keys()
  most_kept = round.puzzle.solutions.map(it => pins.count(gap => it.is_cut_at(gap))).max()
  var steps = Set<(Str, Size)>()
  while hint_for(round) is some(hint) {
    match hint.step {
      :move(marker, _) => expect not round.is_pinned(marker) and steps.add(("move", marker))
      :give(arc, _) => expect steps.add(("give", arc))
      :unpin(marker) => expect round.is_pinned(marker)
      :pin(_) => panic("a hint put a pin in")
    }

    round = round.after(hint.step)
  }

  expect is_fair(round.division) and round.pins.size == most_kept
}
