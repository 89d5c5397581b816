// The top of the page, which names the nest and gives its allowance.
import ../rules/nests
import ../state/game
import ./menu { Menu }

live puzzle = game.round.puzzle

live title = match nests.position_of(@puzzle.ring) {
  some(at) => "Nest {at + 1}: {nests.all[at].title}"
  none => "A {@puzzle.grade.label} Nest"
}

pub view Heading() {
  <header>
    <h1>"The Penguins’ " <span>"Pebble Truce"</span></h1>
    <hgroup>
      <h2>{@title}</h2>
      <p id="goal">
        "Share every color equally among {@puzzle.ring.flock_size} penguins with "
        <strong>"{@puzzle.allowance} cuts"</strong>
      </p>
    </hgroup>
    <Menu/>
  </header>
}
