import random
import ./samples { ring_of }

test "a ring is listed once, with its best standing and its last turn, in whatever order it's noted" {
  (first, turned, for_four) =
    (ring_of("rrrrbbbb", 2), ring_of("bbbbrrrr", 2), ring_of("rrrrbbbb", 4))
  var notes: List<Note> = [
    Note { ring: first },
    Note { ring: first, standing: :unaided, turn: 1, grade: :gentle },
    Note { ring: turned, standing: :helped, turn: 2 },
    Note { ring: for_four, turn: 2 },
    Note { ring: first, standing: :helped, turn: 3, grade: :gentle },
    Note { ring: first, turn: 4 },
  ]
  var rng = random.new(each(0..20))
  rng.shuffle(edit notes)
  expect entries_from(notes) == [
    Note { ring: first, standing: :unaided, turn: 4, grade: :gentle },
    Note { ring: turned, standing: :helped, turn: 2 },
    Note { ring: for_four, turn: 2 },
  ]
}

expect entries_from([]) == []
