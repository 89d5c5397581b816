// What the player has hold of. Nothing is played until it's put down, so a gesture that's
// interrupted changes nothing.
import browser
import page
import extra/sortable/dragging
import ../rules/layout { Point, landing_gap }
import ../rules/round { Step }
import ./game

pub type Piece = marker(Size)

// The piece that's being dragged, or that has been tapped and is waiting for a second tap.
pub var held: Piece? = none

// The angle of the pointer, while it drags a marker.
pub var marker_angle: F64? = none

live drag = dragging.drag<Piece>(
  on.lift: lift(value),
  on.follow: follow(),
  on.drop: put_down(),
  on.cancel: let_go(),
)

// What would be played if the pointer let go now.
live pending: Step? = match (@held, @marker_angle) {
  (some(:marker(marker)), some(angle)) =>
    :move(marker, landing_gap(game.round.division, marker, angle))
  else => none
}

// The page shows the outcome of a drag as it goes.
pub live shown = if @pending is some(step) {
  game.round.after(step).division
} else {
  game.round.division
}

pub fn press(piece: Piece, event: PointerEvent) {
  @drag.begin(piece, event.handle, on_handle: true)
}

pub fn tap(piece: Piece) {
  @held = if @held == piece { none } else { piece }
}

pub fn let_go() {
  @drag.stop()
  @held = none
  @marker_angle = none
}

fn lift(piece: Piece) {
  // Without this, the end of the drag would also count as a tap.
  @drag.capture_in(document.body)
  @held = piece
  follow()
}

fn follow() {
  board = page.rect("#board") else return
  from_center = Point {
    x: @drag.pointer.x - board.x - board.width / 2.0,
    y: @drag.pointer.y - board.y - board.height / 2.0,
  }

  @marker_angle = from_center.degrees()
}

fn put_down() {
  if @pending is some(step) { game.play(step) } else { let_go() }
}
