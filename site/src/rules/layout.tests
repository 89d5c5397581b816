import ./samples { divided }

test "an arc's path goes clockwise, and the long way round if it's over half the ring" {
  layout = Layout { pebble_count: 4 }
  expect layout.arc_path(0, 2) == "M 123.0 -123.0 A 174 174 0 0 1 122.8 123.3"
  expect layout.arc_path(3, 4) == "M -123.0 -123.0 A 174 174 0 1 1 -123.3 122.8"
}

test "neighboring arcs never overlap" {
  layout = Layout { pebble_count: each(2..=30) }
  between_pebbles = 2.0 * layout.radius() * (pi / F64(layout.pebble_count)).sin()
  expect layout.band_width() < between_pebbles
}

test "a marker lands in the nearest gap that's free, even across the top" {
  division = divided("rrrrrrbbbb", 2, [(2, none), (5, none)])
  expect landing_gap(division, 0, 80.0) == 2
  expect landing_gap(division, 0, 350.0) == 0
  expect landing_gap(division, 0, -30.0) == 9
  expect landing_gap(division, 0, 179.0) == 4
  expect landing_gap(division, 0, -179.0) == 6
}
