// The arcs that the ring is cut into.
import ../art/pebble { PebbleIcon }
import ../rules/division { Division }
import ../rules/layout { Layout, polar }
import ../rules/squawk { list_colors }
import ../state/game
import ../state/hand

// The band under an arc's pebbles, which has its owner's color and initial.
pub view Arc(layout: Layout, arc: Size) {
  marker = hand.shown.markers.get(arc) else return
  length = hand.shown.arc_length(arc)
  path = layout.arc_path(marker.gap, length)
  tag_center = polar(layout.inner_radius() - 17.0, layout.arc_angle(marker.gap, length))

  <g
    id="arc-{arc + 1}"
    class="arc owner-{marker.owner?.name else "nobody"}"
    class.held={hand.held_arc == arc}
    class.hinted={game.hinted is some(:give(hinted, _)) and hinted == arc}
    role="button"
    tabindex="0"
    aria-label={describe(hand.shown, arc)}
    aria-pressed={hand.held_arc == arc}
    on.pointerdown={hand.press(:arc(arc), event)}
    on.click={hand.tap(:arc(arc))}
    on.keydown={press_key(arc, event)}
  >
    <path class="reach" d={path} stroke-width={layout.band_width() + 50.0}/>
    <path class="edge" d={path} stroke-width={layout.band_width()}/>
    <path class="band" d={path} stroke-width={layout.band_width() - 8.0}/>
    <g class="tag" transform="translate({tag_center.text()})">
      <circle class="focus-ring" r="26"/>
      <circle r="20"/>
      <text>{marker.owner?.initial else "?"}</text>
    </g>
  </g>
}

fn describe(division: Division, arc: Size) -> Text {
  colors = division.arc_colors(arc)
  contents = list_colors(color => colors.count(pebble => pebble == color))
  "Arc {arc + 1}, {division.markers[arc].owner?.label else "nobody"}’s: {contents}"
}

fn press_key(arc: Size, event: KeyEvent) {
  if event.ctrl or event.meta or event.alt { return }
  match event.key {
    "Enter" | " " => hand.tap(:arc(arc))
    "Backspace" | "Delete" => game.play(:give(arc, none))
    else => {
      flock = game.round.division.ring.flock()
      owner = flock.first_where(penguin => penguin.initial == event.key.upper_ascii()) else return
      game.play(:give(arc, owner))
    }
  }

  event.prevent_default()
}

// The string of pebbles that follows the pointer while an arc is dragged.
pub view CarriedArc() {
  if hand.is_dragging and hand.held_arc is some(arc) {
    <div
      class="carried"
      aria-hidden="true"
      style.left="{hand.pointer.x}px"
      style.top="{hand.pointer.y}px"
    >
      for at, color in hand.shown.arc_colors(arc) key at { <PebbleIcon color={color}/> }
    </div>
  }
}
