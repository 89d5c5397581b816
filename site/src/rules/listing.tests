import random
import ./samples { ring_of }

test "a ring is listed once, with its best standing and its last turn, in whatever order it's saved" {
  (first, turned, for_four) =
    (ring_of("rrrrbbbb", 2), ring_of("bbbbrrrr", 2), ring_of("rrrrbbbb", 4))
  var records: List<Record> = [
    Record { ring: first },
    Record { ring: first, standing: :unaided, turn: 1, grade: :gentle },
    Record { ring: turned, standing: :helped, turn: 2 },
    Record { ring: for_four, turn: 2 },
    Record { ring: first, standing: :helped, turn: 3, grade: :gentle },
    Record { ring: first, turn: 4 },
  ]
  var rng = random.new(each(0..20))
  rng.shuffle(edit records)
  expect entries_from(records) == [
    Entry { ring: first, standing: :unaided, turn: 4, grade: :gentle },
    Entry { ring: turned, standing: :helped, turn: 2, grade: none },
    Entry { ring: for_four, standing: :disputed, turn: 2, grade: none },
  ]
}

expect entries_from([]) == []
