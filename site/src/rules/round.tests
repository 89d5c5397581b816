import ./samples { puzzle_of }

// The markers start at gaps 0, 3 and 6.
fn third_nest() -> Round { Round(puzzle_of("bbbbrrbrbrrr", 3)) }

test "a pinned marker doesn't move until its pin comes out" {
  pinned = third_nest().after(:pin(1))
  expect pinned.after(:move(1, each(0..12))) == pinned
  expect pinned.after(:unpin(1)) == third_nest()
  expect pinned.after(:unpin(1)).after(:move(1, 4)).division.markers[1].gap == 4
}

test "a marker hops over a pinned one by the usual rule" {
  given = third_nest().after(:give(0, :pip)).after(:give(1, :mabel)).after(:give(2, :gus))
  hopped = given.after(:pin(1)).after(:move(0, 4))
  expect hopped.division == given.after(:move(0, 4)).division
  expect [0, 1, 2].map(marker => hopped.is_pinned(marker)) == [false, true, false]
}

test "the order in which the pins went in makes no difference" {
  expect third_nest().after(:pin(0)).after(:pin(2)) == third_nest().after(:pin(2)).after(:pin(0))
}
