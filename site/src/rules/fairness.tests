import ./samples { divided }

test "each penguin's pebbles are counted by color" {
  division = divided("rrrrbbyy", 2, [(7, :pip), (3, :mabel), (5, none)])
  expect Color.all.map(color => count_owned(division, :pip, color)) == [3, 0, 1, 0, 0]
  expect Color.all.map(color => count_owned(division, :mabel, color)) == [1, 1, 0, 0, 0]
  expect Color.all.map(color => count_owned(division, none, color)) == [0, 1, 1, 0, 0]
}

test "a penguin's share may come in several arcs" {
  expect is_fair(divided("rrrbbb", 3, [(5, :pip), (1, :mabel), (2, :gus), (4, :mabel)]))
}

test "equal numbers of pebbles aren't fair if the colors differ" {
  expect not is_fair(divided("rrbb", 2, [(0, :pip), (2, :mabel)]))
  expect is_fair(divided("rrbb", 2, [(1, :pip), (3, :mabel)]))
}

test "equal counts aren't fair while pebbles are left in the nest" {
  expect not is_fair(divided("rbrbrbrb", 2, [(0, :pip), (2, :mabel), (4, none)]))
  expect not is_fair(divided("rbrb", 2, [(0, none), (2, none)]))
}

test "it isn't fair to leave a penguin out" {
  expect not is_fair(divided("rrrrrr", 3, [(0, :pip), (3, :mabel)]))
}
