// The cut markers, and the gaps that they can move to.
import ../rules/layout { Layout, polar, turn_between }
import ../state/game
import ../state/hand

// An icicle that points into its gap, with a numbered knob to hold it by. Once it's pinned, it's a
// pushpin with a square head.
pub view CutMarker(layout: Layout, marker: Size, gap: Size) {
  live is_held = hand.held == :marker(marker)
  live is_pinned = game.round.pins.has(gap)
  live is_moving = @is_held and hand.is_dragging and not @is_pinned
  live target = if @is_moving { hand.angle } else { layout.gap_angle(gap) }

  // This may wind past 360, so that a marker glides across the top and not the long way round.
  var angle = layout.gap_angle(gap)

  task follow_target {
    restart on @target

    @angle += turn_between(@angle, @target)
  }

  fn nudge(direction: Int) {
    if @is_pinned { return }

    next = game.round.division.next_free_gap(marker, direction) else return
    game.play(:move(marker, next))
  }

  fn press_key(event: KeyEvent) {
    if event.ctrl or event.meta or event.alt or event.key.upper_ascii() != "P" { return }

    event.prevent_default()
    if not event.repeat { game.toggle_pin(marker) }
  }

  <g
    id="marker-{marker + 1}"
    class="marker"
    class.held={@is_held}
    class.pinned={@is_pinned}
    class.hinted={game.hinted is some(:move(hinted, _) | :unpin(hinted)) and hinted == marker}
    style.rotate="{@angle}deg"
    role="slider"
    tabindex="0"
    aria-label="Marker {marker + 1}"
    aria-valuemin="0"
    aria-valuemax={layout.pebble_count - 1}
    aria-valuenow={gap}
    aria-valuetext="before pebble {gap + 1}{if @is_pinned { ", pinned" } else { "" }}"
    on.pointerdown={hand.press(:marker(marker), event)}
    on.click={hand.tap(:marker(marker))}
    on.keydown={press_key(event)}
    on.keydown.right.prevent={nudge(1)}
    on.keydown.up.prevent={nudge(1)}
    on.keydown.left.prevent={nudge(-1)}
    on.keydown.down.prevent={nudge(-1)}
  >
    <g transform="translate(0 {-layout.knob_radius()})">
      <circle class="reach" r="40"/>
      tip = layout.band_width() + 46.0
      if @is_pinned {
        <path class="needle" d="M -5 38 V {tip - 18.0} L 0 {tip} L 5 {tip - 18.0} V 38 Z"/>
        <path class="collar" d="M -11 20 V 30 L -20 40 H 20 L 11 30 V 20 Z"/>
        <rect class="head" x="-25" y="-24" width="50" height="48" rx="5"/>
      } else {
        <path class="icicle" d="M -14 14 L -5 44 L 0 {tip} L 5 44 L 14 14 Z"/>
        <circle class="knob" r="25"/>
      }
      <text style.rotate="{-@angle}deg">"{marker + 1}"</text>
    </g>
  </g>
}

// While a marker is held, a dot shows each gap that it can go to.
pub view FreeGaps(layout: Layout) {
  marker = hand.held_marker else return

  if hand.is_on_pin { return }

  for gap in game.round.division.free_gaps() {
    <g
      id="gap-{gap}"
      class="gap"
      transform="translate({polar(layout.knob_radius(), layout.gap_angle(gap)).text()})"
      role="button"
      tabindex="-1"
      aria-label="Cut before pebble {gap + 1}"
      on.click={send_marker(marker, gap)}
      on.keydown.enter={send_marker(marker, gap)}
    >
      <circle class="reach" r="34"/>
      if game.hinted != :move(marker, gap) { <circle class="dot" r="9"/> }
    </g>
  }
}

// The glowing gap that a hint points to. Pressing it makes the move.
pub view HintedGap(layout: Layout) {
  some(:move(marker, gap)) = game.hinted else return

  if hand.is_on_pin { return }

  angle = layout.gap_angle(gap)

  <g
    class="hinted-gap"
    transform="rotate({angle}) translate(0 {-layout.knob_radius()})"
    role="button"
    tabindex="0"
    aria-label="Move marker {marker + 1} before pebble {gap + 1}"
    on.click={send_marker(marker, gap)}
    on.keydown.enter={send_marker(marker, gap)}
    on.keydown.space.prevent={send_marker(marker, gap)}
  >
    <circle class="glow" r="38"/>
    <path d="M 0 25 V {layout.band_width() + 46.0}"/>
    <circle class="outline" r="24"/>
    <text transform="rotate({-angle})">"{marker + 1}"</text>
  </g>
}

// The gap that was pressed goes away, so the marker takes the focus.
fn send_marker(marker: Size, gap: Size) {
  game.play(:move(marker, gap))
  Window.focus("marker-{marker + 1}")
}
