// The dialog in which to build a ring. It's solved after each change, to show its allowance.
import icons { Icon }
import router
import ../art/pebble { Pebble, PebbleIcon }
import ../art/rim { placement }
import ../rules/building
import ../rules/puzzle { Puzzle, max_cuts }
import ../rules/ring { Color, FlockSize, Ring, max_pebbles }
import ../state/address
import ./panel { Panel }

// The draft outlasts the dialog, so that it can be played and then changed some more.
var draft = Ring.parse("rrrbbrbyyrbyrbbyrr", 2) else never

// The first pebble of a swap.
var picked: Size? = none

fn change_to(take ring: Ring) {
  @draft = ring
  @picked = none
}

fn shuffle(ring: Ring) {
  change_to(building.shuffled(ring, Random.below(1_000_000_000)))
}

fn choose_flock(size: FlockSize) {
  if size != @draft.flock_size { shuffle(building.for_flock(@draft, size)) }
}

fn pick(pebble: Size) {
  if @picked is some(first) {
    change_to(building.swapped(@draft, first, pebble))
  } else {
    @picked = pebble
  }
}

pub view Builder(on.close) {
  live allowance = Puzzle.solve(@draft)?.allowance

  fn play() {
    router.push(address.link_to(@draft))
    on.close()
  }

  <Panel title="Build a nest" on.close={on.close()}>
    <div class="builder">
      <div class="preview">
        <DraftRing/>
        <p id="verdict" role="status">
          if @allowance is some(cuts) {
            "This ring takes " <b>"{cuts} cuts"</b>
          } else {
            "This ring takes " <b>"over {max_cuts} cuts"</b> " Mix it up to play it."
          }
        </p>
      </div>
      <div class="settings">
        <FlockChoice/>
        <p>"Pebbles for each penguin"</p>
        for color in Color.all { <ShareStepper color={color}/> }
        <small id="room">
          "{@draft.pebbles.size} pebbles, of at most {max_pebbles}. Press two to swap them."
        </small>
        <div class="row">
          <button on.click={shuffle(@draft)}><Icon name={icons.shuffle}/>"Shuffle"</button>
          <button class="primary end" disabled={@allowance is none} on.click={play()}>
            "Play this ring"
          </button>
        </div>
        <small>"To challenge a friend, play it and send them the page’s address."</small>
      </div>
    </div>
  </Panel>
}

view DraftRing() {
  <svg viewBox="-320 -320 640 640" role="group" aria-label="Your ring">
    for at, color in @draft.pebbles key at {
      <g
        transform={placement(at, @draft.pebbles.size)}
        role="button"
        tabindex="0"
        aria-label="Pebble {at + 1}, {color.name}"
        aria-pressed={@picked == at}
        on.click={pick(at)}
        on.keydown.enter={pick(at)}
        on.keydown.space.prevent={pick(at)}
      >
        <circle r="68"/>
        <Pebble color={color}/>
      </g>
    }
  </svg>
}

view FlockChoice() {
  <div class="setting">
    <p>"Penguins"</p>
    <div class="segmented" role="group" aria-label="Penguins">
      for size in 2..=4 {
        <button
          aria-label="{size} penguins"
          aria-pressed={@draft.flock_size == size}
          on.click={choose_flock(size)}
        >
          "{size}"
        </button>
      }
    </div>
  </div>
}

view ShareStepper(color: Color) {
  <div class="setting stepper">
    <PebbleIcon color={color}/>
    <span>{color.name}</span>
    <StepButton label="Fewer {color.name}" outcome={building.with_fewer(@draft, color)}>
      <Icon name={icons.minus}/>
    </StepButton>
    <b class="share">"{@draft.share(color)}"</b>
    <StepButton label="More {color.name}" outcome={building.with_more(@draft, color)}>
      <Icon name={icons.plus}/>
    </StepButton>
  </div>
}

view StepButton(label: Str, outcome: Ring?, children: view()) {
  <button
    class="icon small"
    aria-label={label}
    disabled={outcome is none}
    on.click={if outcome is some(ring) { change_to(ring) }}
  >
    children()
  </button>
}
