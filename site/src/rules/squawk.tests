import ./samples { divided, puzzle_of }

test "a penguin names every color that it's short of, and by how many" {
  division = divided("rrrrbbyy", 2, [(0, none), (3, :mabel)])
  expect remark_of(division, :pip) == "Squawk! I’m short 2 red, 1 blue and 1 gold."
  expect remark_of(division, :mabel) == "Honk! I’m short 1 red."
}

test "a penguin that lacks nothing owns up to its extras" {
  division = divided("rrrrbb", 2, [(0, :pip), (5, :mabel)])
  expect remark_of(division, :pip) == "Oops. I have 2 red too many."
}

test "a penguin with its share is content, whatever the others have" {
  division = divided("rrrrbb", 2, [(2, :pip), (5, none)])
  expect remark_of(division, :pip) == "That’s just my share!"
  expect mood_of(division, :mabel) == :short
}

test "a penguin speaks up when it's given an arc, or when a move changes its mood" {
  // Mabel has the first three pebbles, and then all but the last.
  round = Round(puzzle_of("rrrrrrbbbb", 2)).after(:give(0, :mabel))
  expect who_speaks(round, :move(1, 9)) == :mabel
  expect who_speaks(round, :move(1, 4)) is none
  expect who_speaks(round, :give(1, :pip)) == :pip
}
