// The nest: its pebbles, the arcs that they're cut into, and the markers between those.
import ../art/egg { Egg }
import ../art/rim { Rim }
import ../rules/layout { Layout }
import ../state/game
import ../state/hand
import ./arc { Arc }
import ./marker { CutMarker, FreeGaps, HintedGap }

live shown = hand.shown
live layout = Layout { pebble_count: @shown.ring.pebbles.size }

pub view Board() {
  <svg id="board" viewBox={@layout.view_box()} role="group" aria-label="The nest">
    <circle class="mound-shade" cy="12" r={@layout.outer_radius() + 16.0}/>
    <circle class="mound" r={@layout.outer_radius() + 16.0}/>
    <circle class="hollow" r={@layout.inner_radius() - 14.0}/>
    <g
      id="egg"
      role="button"
      tabindex={if hand.held_arc is none { -1 } else { 0 }}
      aria-label="Leave the arc in the nest"
      on.click={hand.give_to(none)}
      on.keydown.enter={hand.give_to(none)}
    >
      <Egg is_hatched={game.is_won}/>
    </g>
    for arc in 0..@shown.markers.size { <Arc layout={@layout} arc={arc}/> }
    <Rim pebbles={@shown.ring.pebbles}/>
    <HintedGap layout={@layout}/>
    <FreeGaps layout={@layout}/>
    for at, marker in @shown.markers key at {
      <CutMarker layout={@layout} marker={at} gap={marker.gap}/>
    }
  </svg>
}
