// Makes the list of the player's own rings from the notes that have been kept of them. A ring may
// have several notes, from any tabs and in any order, and none of them can undo another.
must not panic

import ./grade { Grade }
import ./ring { Ring }
import ./star { Standing, better_of }

// Each find, move or hint has a later turn than those before it. The grade is none until it's
// known.
pub data Note { ring: Ring, standing: Standing = :disputed, turn: Size = 0, grade: Grade? = none }

spec fn covers(entry: Note, note: Note) -> Bool {
  entry.ring == note.ring
    and Int(entry.standing) >= Int(note.standing)
    and entry.turn >= note.turn
    and (entry.grade is not none or note.grade is none)
}

spec fn comes_from(entry: Note, notes: [Note]) -> Bool {
  (any note in notes { note.ring == entry.ring and note.standing == entry.standing })
    and (any note in notes { note.ring == entry.ring and note.turn == entry.turn })
    and any note in notes { note.ring == entry.ring and note.grade == entry.grade }
}

pub fn entries_from(notes: [Note]) -> List<Note> {
  // Each ring is listed once, with its best standing and its last turn, and the latest is first.
  claim result.all_distinct(entry => entry.ring)
  claim every note in notes {
    any entry in result { covers(entry, note) }
  }

  claim every entry in result { comes_from(entry, notes) }
  claim every at in 1..result.size { result[at - 1].turn >= result[at].turn }

  var entries = Map<Ring, Note>()
  for at, note in notes {
    invariant every ring, entry in entries { entry.ring == ring and comes_from(entry, notes) }
    invariant every earlier in notes[..at] {
      entries.get(earlier.ring) is some(entry) and covers(entry, earlier)
    }

    entries[note.ring] = merged(entries.get(note.ring) else note, note)
  }

  // Rings with the same turn go by their letters, so that every tab has them in the same order.
  entries.values().sorted_by(entry => (-entry.turn, entry.ring.key()))
}

fn merged(entry: Note, note: Note) -> Note {
  Note {
    ring: note.ring,
    standing: better_of(entry.standing, note.standing),
    turn: max(entry.turn, note.turn),
    grade: if entry.grade is none { note.grade } else { entry.grade },
  }
}

// If a note is only ever replaced by one with its ring and standing, no ring and no star is lost.
pub proof fn nothing_is_lost(notes: [Note], later: [Note]) {
  require every note in notes {
    later.any(it => it.ring == note.ring and it.standing == note.standing)
  }

  claim every entry in entries_from(notes) {
    any kept in entries_from(later) {
      kept.ring == entry.ring and (entry.standing != :unaided or kept.standing == :unaided)
    }
  }
}
