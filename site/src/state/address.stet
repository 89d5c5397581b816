// The page's address names the ring that's being played, so any ring can be sent as a link.
import router
import widgets/toasts
import ../rules/nests
import ../rules/puzzle { Puzzle, max_cuts }
import ../rules/ring { FlockSize, Ring }
import ./progress

// This is chosen once, as the page loads, so that settling the nest doesn't whisk it away.
var opening_nest = progress.first_disputed else nests.all[0]

live letters = router.query("ring")
live flock_size = router.query("penguins")
live linked_puzzle = solve_link(@letters, @flock_size)

pub live wanted_puzzle = @linked_puzzle else opening_puzzle()

pub fn link_to(ring: Ring) -> Href { "?ring={ring.letters()}&penguins={ring.flock_size}" }

fn solve_link(ring_text: Text?, flock_text: Text?) -> Puzzle? {
  penguins = try FlockSize.of(try flock_text?.to_int())
  Puzzle.solve(try Ring.parse(try ring_text, penguins))
}

fn opening_puzzle() -> Puzzle {
  Puzzle.solve(@opening_nest.ring) else panic("every nest can be solved")
}

// The chosen nest's link takes the address's place, so a reload, Back or Forward finds that nest.
task link_to_opening_nest {
  run while @linked_puzzle is none

  if @letters is not none {
    toasts.show(
      "That link has no ring that can be shared in up to {max_cuts} cuts, so here’s another.",
      kind: :warning,
      duration: 10s,
    )
  }

  router.replace(link_to(@opening_nest.ring))
}
