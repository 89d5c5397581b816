// Finds a new ring and opens it. The flock and grade that were last chosen are saved in the
// browser.
import router
import storage
import widgets/toasts
import ../rules/exploring { Wish, max_tries }
import ../rules/grade { Grade }
import ../rules/puzzle { Puzzle }
import ../rules/ring { FlockSize }
import ./address
import ./your_nests

// This leaves time to open the ring within two seconds.
const time_limit = 1.5s
const tries_at_a_time = 5

live saved = storage.slot("pebble-truce-explore", Wish { flock_size: 2, grade: :gentle })

pub live choice = @saved.value

pub fn choose_flock(size: FlockSize) { @saved.change(it => it.flock_size = size) }

pub fn choose_grade(grade: Grade) { @saved.change(it => it.grade = grade) }

// Returns false if none is found in time.
pub fn open_new_nest(wish: Wish) -> Bool {
  puzzle = search(wish) else {
    toasts.show("No new nest found. Try another flock or grade.", kind: :warning)
    return false
  }

  your_nests.put_first(puzzle)
  router.push(address.link_to(puzzle.ring))
  true
}

pub fn open_another(like: Puzzle) {
  _ = open_new_nest(Wish { flock_size: like.ring.flock_size, grade: like.grade })
}

// This nearly always takes a moment, and never waits, so nothing can be played while it looks.
fn search(wish: Wish) -> Puzzle? {
  deadline = Clock.monotonic() + time_limit
  listed = your_nests.latest_rings()
  for _ in 0..max_tries by tries_at_a_time {
    found = exploring.find(wish, listed, Random.below(Int.max_value()), tries_at_a_time)
    if found is not none or Clock.monotonic() >= deadline { return found }
  }

  none
}
