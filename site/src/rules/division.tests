import ./samples { divided, ring_of }

test "an arc runs clockwise to the next marker, even across the top of the ring" {
  division = divided("rrbbyygg", 2, [(6, :pip), (1, :mabel), (3, none)])
  expect division.arc_colors(0) == [:green, :green, :red]
  expect division.arc_colors(1) == [:red, :blue]
  expect division.arc_colors(2) == [:blue, :gold, :gold]
  expect division.owners() == [:pip, :mabel, :mabel, none, none, none, :pip, :pip]
}

test "giving an arc to one penguin takes it from the other" {
  division = divided("rrbb", 2, [(0, :pip), (1, :pip)])
  expect division.given(1, :mabel).owners() == [:pip, :mabel, :mabel, :mabel]
  expect division.given(0, none).owners() == [none, :pip, :pip, :pip]
  expect division.given(0, :gus) == division
}

test "markers have to stand in different gaps of the ring" {
  ring = ring_of("rrbb", 2)
  expect Division.from_markers(ring, []) is none
  expect Division.from_markers(ring, [Marker { gap: 1 }, Marker { gap: 1 }]) is none
  expect Division.from_markers(ring, [Marker { gap: 4 }]) is none
  expect Division.from_markers(ring, [Marker { gap: 0, owner: :gus }]) is none
}
