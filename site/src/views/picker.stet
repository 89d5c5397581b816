// The dialog in which to choose a nest.
import ../art/egg { Egg }
import ../art/rim { Rim }
import ../rules/nests { Nest }
import ../state/address
import ../state/game
import ../state/progress
import ./panel { Panel }

pub view Picker(on.close) {
  <Panel title="The colony" on.close={on.close()}>
    <p id="settled">
      "{progress.settled_count} of {nests.all.size} nests settled. A truce with no hints earns a star."
    </p>
    <div class="nests">
      for at, nest in nests.all {
        <Choice number={at + 1} nest={nest} on.choose={on.close()}/>
      }
    </div>
  </Panel>
}

view Choice(number: Int, nest: Nest, on.choose) {
  live standing = progress.standing_of(nest)

  <a
    id="nest-{number}"
    href={address.link_to(nest.ring)}
    aria-current={if nest.ring == game.round.puzzle.ring { "page" }}
    on.click={on.choose()}
  >
    <svg viewBox="-320 -320 640 640" aria-hidden="true">
      <Rim pebbles={nest.ring.pebbles}/>
      <g transform="scale(1.6)"><Egg is_hatched={@standing != :disputed}/></g>
    </svg>
    <b>"{number}. {nest.title}"</b>
    <small>
      "{nest.ring.flock_size} penguins · " <span class="grade">{nest.grade.label}</span>
    </small>
    <small class="standing standing-{@standing.name}">{@standing.label}</small>
  </a>
}
