// The dialog in which to build a ring. It's solved after each change, to show its allowance
// and its grade.
import icons { Icon }
import router
import ../art/pebble { Pebble, PebbleIcon }
import ../art/rim { placement }
import ../rules/building
import ../rules/puzzle { Puzzle, max_cuts }
import ../rules/ring { Color, FlockSize, Ring, max_pebbles }
import ../state/address
import ../state/draft
import ./flock_buttons { FlockButtons }
import ./panel { Panel }

fn shuffle(ring: Ring) {
  draft.change_to(building.shuffled(ring, Random.below(1_000_000_000)))
}

fn choose_flock(size: FlockSize) {
  if size != draft.ring.flock_size { shuffle(building.for_flock(draft.ring, size)) }
}

pub view Builder(on.close) {
  live puzzle = Puzzle.solve(draft.ring)

  fn play() {
    router.push(address.link_to(draft.ring))
    on.close()
  }

  <Panel title="Build a nest" on.close={on.close()}>
    <div class="builder">
      <div class="preview">
        <DraftRing/>
        <div role="status">
          if @puzzle is some(puzzle) {
            <p id="verdict">"This ring takes " <b>"{puzzle.allowance} cuts"</b></p>
            <p>"and is " <b class="grade">{puzzle.grade.label}</b></p>
          } else {
            <p id="verdict">
              "This ring takes " <b>"over {max_cuts} cuts"</b> " Mix it up to play it."
            </p>
          }
        </div>
      </div>
      <div class="settings">
        <FlockChoice/>
        <p>"Pebbles for each penguin"</p>
        for color in Color.all { <ShareStepper color={color}/> }
        <small id="room">
          "{draft.ring.pebbles.size} pebbles, of at most {max_pebbles}. Press two to swap them."
        </small>
        <div class="row">
          <button on.click={shuffle(draft.ring)}><Icon name={icons.shuffle}/>"Shuffle"</button>
          <button
            class="icon end"
            aria-label="Undo the change"
            disabled={not draft.can_undo}
            on.click={draft.undo()}
          >
            <Icon name={icons.undo_2}/>
          </button>
          <button
            class="icon"
            aria-label="Redo the change"
            disabled={not draft.can_redo}
            on.click={draft.redo()}
          >
            <Icon name={icons.redo_2}/>
          </button>
        </div>
        <button class="primary" disabled={@puzzle is none} on.click={play()}>
          "Play this ring"
        </button>
        <small>"To challenge a friend, play it and send them the page’s address."</small>
      </div>
    </div>
  </Panel>
}

view DraftRing() {
  <svg viewBox="-320 -320 640 640" role="group" aria-label="Your ring">
    for at, color in draft.ring.pebbles key at {
      <g
        transform={placement(at, draft.ring.pebbles.size)}
        role="button"
        tabindex="0"
        aria-label="Pebble {at + 1}, {color.name}"
        aria-pressed={draft.picked == at}
        on.click={draft.pick(at)}
        on.keydown.enter={draft.pick(at)}
        on.keydown.space.prevent={draft.pick(at)}
      >
        <circle r="68"/>
        <Pebble color={color}/>
      </g>
    }
  </svg>
}

view FlockChoice() {
  <div class="setting">
    <p>"Penguins"</p>
    <FlockButtons chosen={draft.ring.flock_size} on.choose={choose_flock(value)}/>
  </div>
}

view ShareStepper(color: Color) {
  <div class="setting stepper">
    <PebbleIcon color={color}/>
    <span>{color.name}</span>
    <StepButton label="Fewer {color.name}" outcome={building.with_fewer(draft.ring, color)}>
      <Icon name={icons.minus}/>
    </StepButton>
    <b class="share">"{draft.ring.share(color)}"</b>
    <StepButton label="More {color.name}" outcome={building.with_more(draft.ring, color)}>
      <Icon name={icons.plus}/>
    </StepButton>
  </div>
}

view StepButton(label: Str, outcome: Ring?, children: view()) {
  <button
    class="icon small"
    aria-label={label}
    disabled={outcome is none}
    on.click={if outcome is some(ring) { draft.change_to(ring) }}
  >
    children()
  </button>
}
