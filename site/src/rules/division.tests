import ./samples { divided, ring_of }

test "an arc runs clockwise to the next marker, even across the top of the ring" {
  division = divided("rrbbyygg", 2, [(6, :pip), (1, :mabel), (3, none)])
  expect division.arc_colors(0) == [:green, :green, :red]
  expect division.arc_colors(1) == [:red, :blue]
  expect division.arc_colors(2) == [:blue, :gold, :gold]
  expect division.owners() == [:pip, :mabel, :mabel, none, none, none, :pip, :pip]
}

test "giving an arc to one penguin takes it from the other" {
  division = divided("rrbb", 2, [(0, :pip), (1, :pip)])
  expect division.given(1, :mabel).owners() == [:pip, :mabel, :mabel, :mabel]
  expect division.given(0, none).owners() == [none, :pip, :pip, :pip]
  expect division.given(0, :gus) == division
}

test "markers have to stand in different gaps of the ring" {
  ring = ring_of("rrbb", 2)
  expect Division.from_markers(ring, []) is none
  expect Division.from_markers(ring, [Marker { gap: 1 }, Marker { gap: 1 }]) is none
  expect Division.from_markers(ring, [Marker { gap: 4 }]) is none
  expect Division.from_markers(ring, [Marker { gap: 0, owner: :gus }]) is none
}

fn on_twelve(markers: [(Size, Penguin?)]) -> Division { divided("rrrrrrrrrrrr", 4, markers) }

test "a marker that slides between its neighbors changes no arc's owner" {
  before = on_twelve([(1, :pip), (4, :mabel), (9, :gus)])
  expect before.moved(0, 3) == on_twelve([(3, :pip), (4, :mabel), (9, :gus)])
  expect before.moved(0, 10) == on_twelve([(10, :pip), (4, :mabel), (9, :gus)])
}

test "a marker can't move to a gap that's taken" {
  before = on_twelve([(1, :pip), (4, :mabel)])
  expect before.moved(0, 4) == before
}

test "a marker that hops leaves its two arcs to the owner of the longer" {
  before = on_twelve([(0, :pip), (1, :mabel), (5, :gus), (7, :tilly)])
  expect before.moved(1, 9) == on_twelve([(0, :mabel), (9, :tilly), (5, :gus), (7, :tilly)])
  expect before.moved(2, 9) == on_twelve([(0, :pip), (1, :mabel), (9, :tilly), (7, :tilly)])
}

test "if its two arcs are equally long, they go to the owner of the one behind it" {
  before = on_twelve([(10, :pip), (1, :mabel), (4, :gus)])
  expect before.moved(1, 6) == on_twelve([(10, :pip), (6, :gus), (4, :gus)])

  // The nest counts as an owner, so a penguin can lose its arc this way.
  unclaimed = before.given(0, none)
  expect unclaimed.moved(1, 6) == on_twelve([(10, none), (6, :gus), (4, :gus)])
}

test "a marker that steps over the only other one has slid the long way round" {
  before = on_twelve([(2, :pip), (3, :mabel)])
  after = before.moved(0, before.next_free_gap(0, 1) else panic("there are ten free gaps"))
  expect after == on_twelve([(4, :pip), (3, :mabel)])
  expect (before.arc_length(0), after.arc_length(0)) == (1, 11)
}

type Twelfth = Size where it < 12

test "the arcs' pebbles are the ring's, each once and in order" (moves: List<(Twelfth, Twelfth)>) {
  var division = divided("rbygkrrbygkr", 2, [(0, :pip), (3, :mabel), (6, none), (9, :pip)])
  for (marker, gap) in moves { division = division.moved(marker % 4, gap) }

  clockwise = [0, 1, 2, 3].sorted_by(arc => division.markers[arc].gap)
  var pebbles = clockwise.flat_map(arc => division.arc_colors(arc))
  pebbles.rotate_right(division.markers[clockwise[0]].gap)
  expect pebbles == division.ring.pebbles
}

test "the next free gap is past any markers, and past the top" {
  division = on_twelve([(0, none), (11, none), (1, none)])
  expect division.next_free_gap(0, 1) == 2
  expect division.next_free_gap(0, -1) == 10
  expect divided("rr", 2, [(0, none), (1, none)]).next_free_gap(0, 1) is none
}
