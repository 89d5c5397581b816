import ./hint { hint_for }
import ./puzzle { Puzzle }
import ./round { Round }

test "every nest can be solved, and none starts with its markers already in place" {
  at = each(0..all.size)
  puzzle = Puzzle.solve(all[at].ring) else panic("the nest takes too many cuts")
  expect puzzle.allowance == [2, 2, 3, 4, 4, 4, 5, 4, 4, 6, 6, 7][at]
  expect hint_for(Round(puzzle))?.step is some(:move(_, _))
}
