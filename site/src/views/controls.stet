// The bar under the nest, which says what to do next and has the game's buttons.
import icons { Icon }
import ../rules/nests
import ../rules/round { Step }
import ../rules/squawk { list_colors }
import ../rules/star { earned }
import ../state/address
import ../state/explore
import ../state/game
import ../state/hand
import ../state/hint_cost

live played = game.round.division

pub view Controls() {
  <div class="controls" class.won={game.is_won}>
    <p id="advice" role="status">{advice()}</p>
    <div class="buttons" tabindex="-1">
      if not hand.is_dragging and hand.held_marker is some(marker) {
        <button id="pin" on.click={toggle_pin(marker)}>
          if hand.is_on_pin {
            <Icon name={icons.pin_off}/>"Unpin"
          } else {
            <Icon name={icons.pin}/>"Pin"
          }
        </button>
      }
      <button class="ghost" disabled={not game.can_undo} on.click={game.undo()}>
        <Icon name={icons.undo_2}/><span>"Undo"</span>
      </button>
      <button class="ghost" disabled={not game.can_redo} on.click={game.redo()}>
        <Icon name={icons.redo_2}/><span>"Redo"</span>
      </button>
      <button class="ghost" disabled={not game.can_start_over} on.click={game.start_over()}>
        <Icon name={icons.rotate_ccw}/><span>"Start over"</span>
      </button>
      if not game.is_won {
        <button on.click={game.ask_for_hint()}><Icon name={icons.lightbulb}/>"Hint"</button>
      } else if nests.following(@played.ring) is some(next) {
        <a class="button primary" href={address.link_to(next.ring)}>
          "Next nest"<Icon name={icons.arrow_right}/>
        </a>
      } else {
        <button class="primary" on.click={explore.open_another(game.round.puzzle)}>
          "Another nest"
        </button>
      }
    </div>
  </div>
}

// The button goes away, so the marker takes the focus.
fn toggle_pin(marker: Size) {
  game.toggle_pin(marker)
  Window.focus("marker-{marker + 1}")
}

fn advice() -> Text {
  if hand.is_on_pin and hand.held_marker is some(marker) { return "Marker {marker + 1} is pinned." }

  if game.is_won {
    truce = "Truce! Everyone has {list_colors(color => @played.ring.share(color))}."
    standing = earned(game.is_won, hint_cost.had_hint)
    return if standing == :unaided { "{truce} {standing.label}" } else { truce }
  }

  if game.hinted is some(step) { return "Hint: {describe(step)}." }

  match hand.held {
    some(:marker(marker)) => "Choose a gap for marker {marker + 1}."
    some(:arc(_)) => "Give this arc to a penguin, or to the egg to leave it in the nest."
    none if @played.markers.all(marker => marker.owner is not none) =>
      "It’s all handed out, but not fairly. Keep sliding the markers, or swap some arcs."
    none if @played.markers.size > @played.ring.flock_size =>
      "Slide the markers, then drag each arc to a penguin. Someone will need more than one."
    none => "Slide the markers round the ring, then drag each arc to a penguin."
  }
}

fn describe(step: Step) -> Text {
  match step {
    :move(marker, _) => "move marker {marker + 1} to the glowing gap"
    :give(arc, owner) =>
      "your cuts will work. Give the arc after marker {arc + 1} to {owner?.label else "nobody"}"
    :unpin(marker) => "no truce keeps all your pins. Unpin marker {marker + 1}"
    :pin(_) => panic("no hint puts a pin in")
  }
}
