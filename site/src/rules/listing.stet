// Makes the list of the player's own rings from the records that have been kept of them. A ring may
// have several records, from any tabs and in any order, and none of them can undo another.
must not panic

import ./grade { Grade }
import ./ring { Ring }
import ./star { Standing, better_of }

// What a find, a move or a hint has saved of a ring. Each has a later turn than those before it.
// The grade is none until it's known.
pub data Record { ring: Ring, standing: Standing = :disputed, turn: Size = 0, grade: Grade? = none }

// A row of the list, which sums up all of one ring's records.
pub data Entry { ring: Ring, standing: Standing, turn: Size, grade: Grade? }

spec fn covers(entry: Entry, record: Record) -> Bool {
  entry.ring == record.ring
    and Int(entry.standing) >= Int(record.standing)
    and entry.turn >= record.turn
    and (entry.grade is not none or record.grade is none)
}

spec fn comes_from(entry: Entry, records: [Record]) -> Bool {
  (any it in records { it.ring == entry.ring and it.standing == entry.standing })
    and (any it in records { it.ring == entry.ring and it.turn == entry.turn })
    and any it in records { it.ring == entry.ring and it.grade == entry.grade }
}

pub fn entries_from(records: [Record]) -> List<Entry> {
  // Each ring is listed once, with its best standing and its last turn, and the latest is first.
  claim result.all_distinct(entry => entry.ring)
  claim every record in records {
    any entry in result { covers(entry, record) }
  }

  claim every entry in result { comes_from(entry, records) }
  claim every at in 1..result.size { result[at - 1].turn >= result[at].turn }

  var entries = Map<Ring, Entry>()
  for at, record in records {
    invariant every ring, entry in entries { entry.ring == ring and comes_from(entry, records) }
    invariant every earlier in records[..at] {
      entries.get(earlier.ring) is some(entry) and covers(entry, earlier)
    }

    entries[record.ring] = merged(entries.get(record.ring), record)
  }

  // Rings with the same turn go by their letters, so that every tab has them in the same order.
  entries.values().sorted_by(entry => (-entry.turn, entry.ring.key()))
}

fn merged(so_far: Entry?, record: Record) -> Entry {
  entry = so_far else Entry { ring: record.ring, standing: :disputed, turn: 0, grade: none }
  Entry {
    ring: record.ring,
    standing: better_of(entry.standing, record.standing),
    turn: max(entry.turn, record.turn),
    grade: if entry.grade is none { record.grade } else { entry.grade },
  }
}

// If a record is only ever replaced by one with its ring and standing, no ring and no star is lost.
pub proof fn nothing_is_lost(records: [Record], later: [Record]) {
  require every record in records {
    later.any(it => it.ring == record.ring and it.standing == record.standing)
  }

  claim every entry in entries_from(records) {
    any kept in entries_from(later) {
      kept.ring == entry.ring and (entry.standing != :unaided or kept.standing == :unaided)
    }
  }
}
