// The page's address names the ring that's being played, so any ring can be sent as a link.
import router
import widgets/toasts
import ../rules/link { Fault, Reading, read_link }
import ../rules/nests
import ../rules/puzzle { Puzzle, max_cuts }
import ../rules/ring { Ring }
import ./progress

// This is chosen once, as the page loads, so that settling the nest doesn't whisk it away.
var opening_nest = progress.first_disputed else nests.all[0]

live letters = router.query("ring")
live penguins = router.query("penguins") else ""
live reading: Reading? = @letters.map(text => read_link(text, @penguins))

pub live wanted_puzzle = if @reading is some(:playable(puzzle)) { puzzle } else { opening_puzzle() }

pub fn link_to(ring: Ring) -> Href { "?ring={ring.letters()}&penguins={ring.flock_size}" }

fn opening_puzzle() -> Puzzle {
  Puzzle.solve(@opening_nest.ring) else panic("every nest can be solved")
}

// The chosen nest's link takes the address's place, so a reload, Back or Forward finds that nest.
task link_to_opening_nest {
  run while @reading is not some(:playable(_))

  if @reading is some(:refused(fault)) {
    toasts.show("{describe(fault)}, so here’s another nest.", kind: :warning, duration: 10s)
  }

  router.replace(link_to(@opening_nest.ring))
}

fn describe(fault: Fault) -> Text {
  match fault {
    :damaged => "That link is damaged"
    :uneven => "That ring can’t be shared equally"
    :too_many_cuts => "That ring takes over {max_cuts} cuts"
  }
}
