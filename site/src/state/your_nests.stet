// The rings outside the twelve that have been found or played. These are saved in the browser.
//
// A slot can lose a change when two tabs save it at once. So each ring has a key of its own for
// each standing that it has had, and no key is ever removed.
import json { Json }
import storage
import worker
import widgets/toasts
import ../rules/grade { Grade }
import ../rules/listing { Record, entries_from }
import ../rules/nests
import ../rules/puzzle { Puzzle }
import ../rules/ring { Ring }
import ../rules/star { Standing }
import ./unfinished

const prefix = "pebble-truce-yours/"

// The grade is saved because it can take a second to work out.
data Saved { turn: Size = 0, grade: Grade? = none }
Saved is Json { is_saved = true }

var records = read_records()

// The records that there has been no room for, by their keys.
var unsaved = Map<Text, Record>()

live other_tabs = storage.watch(prefix, on.outside_change: catch_up())

// Rings that were left half played before there was a list have no records, so they come last.
live half_played =
  unfinished.rings.filter(ring => nests.position_of(ring) is none).map(ring => Record { ring })

// Only damaged storage can name a ring that takes too many cuts.
var refused = Set<Ring>()

pub live entries = entries_from(@records + @half_played).filter(it => not @refused.has(it.ring))
pub live settled_count = @entries.count(entry => entry.standing != :disputed)

live first_ungraded: Ring? = @entries.first_where(entry => entry.grade is none)?.ring

// Many such rings could take seconds, so they're graded in a worker, and just once.
task grade_old_rings {
  restart on @first_ungraded

  ring = @first_ungraded else return
  answer = await worker.run(() => Puzzle.solve(ring)?.grade)
  grade = answer else Puzzle.solve(ring)?.grade
  catch_up()
  entry = @entries.first_where(it => it.ring == ring) else return
  if grade is none {
    @refused.add(ring)
  } else {
    keep(Record { ring, standing: entry.standing, turn: entry.turn, grade })
  }
}

// Lists a ring first, unless it's one of the twelve. It keeps any better standing that it has.
pub fn put_first(puzzle: Puzzle, standing: Standing = :disputed) {
  if nests.position_of(puzzle.ring) is not none { return }

  catch_up()
  last_turn = @records.map(record => record.turn).max() else 0
  keep(Record { ring: puzzle.ring, standing, turn: last_turn + 1, grade: puzzle.grade })
}

pub fn latest_rings() -> List<Ring> {
  catch_up()
  @entries.map(entry => entry.ring)
}

// A tab that has been asleep may not have heard of another's records yet.
fn catch_up() { @records = read_records() + @unsaved.values() }

fn keep(record: Record) {
  had_room = @unsaved.is_empty()
  @records.push(record)
  @unsaved["{prefix}{record.ring.key()}/{record.standing.name}"] = record
  @unsaved.retain((key, it) => {
    not Storage.set(:local, key, json.encode(Saved { turn: it.turn, grade: it.grade }))
  })

  if had_room and not @unsaved.is_empty() {
    toasts.show("This browser couldn’t save Your nests.", kind: :error)
  }
}

fn read_records() -> List<Record> { Storage.keys(:local).filter_map(key => read_record(key)) }

// The key alone gives the ring and its standing, so they outlast any damage to what's under it.
fn read_record(key: Str) -> Record? {
  (ring_key, standing_name) = (try key.strip_prefix(prefix)).cut_last('/')
  saved = json.try_decode<Saved>(try Storage.get(:local, key)) else Saved {}
  Record {
    ring: try Ring.from_key(ring_key),
    standing: try Standing.from_name(try standing_name),
    turn: saved.turn,
    grade: saved.grade,
  }
}
