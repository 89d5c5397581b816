// What the player has hold of. Nothing is played until it's put down, so a gesture that's
// interrupted changes nothing.
import browser
import page
import extra/sortable/dragging
import ../rules/layout { Point, landing_gap }
import ../rules/ring { Penguin }
import ../rules/round { Step }
import ./game

pub type Piece = marker(Size) | arc(Size)

// The piece that's being dragged, or that has been tapped and is waiting for a second tap.
pub var held: Piece? = none

// The pointer's angle round the nest, during a drag.
pub var angle = 0.0

// What would be played if the pointer let go now.
pub var pending: Step? = none

live drag = dragging.drag<Piece>(
  on.lift: lift(value),
  on.follow: follow(),
  on.drop: put_down(),
  on.cancel: let_go(),
)

pub live is_dragging = @drag.is_lifted
pub live pointer = @drag.pointer
pub live held_arc: Size? = if @held is some(:arc(arc)) { arc } else { none }
pub live held_marker: Size? = if @held is some(:marker(marker)) { marker } else { none }
pub live is_on_pin = @held_marker is some(marker) and game.round.is_pinned(marker)

// The page shows the outcome of a drag as it goes.
pub live shown = match @pending {
  some(step) => game.round.after(step).division
  none => game.round.division
}

pub fn press(piece: Piece, event: PointerEvent) {
  @drag.begin(piece, event.handle, on_handle: true)
}

pub fn tap(piece: Piece) {
  was_held = @held == piece
  let_go()
  if not was_held { @held = piece }
}

// Gives the arc that's held to a penguin, or with none, leaves it in the nest.
pub fn give_to(owner: Penguin?) {
  if @held_arc is some(arc) { game.play(:give(arc, owner)) }
}

pub fn let_go() {
  @drag.stop()
  @held = none
  @pending = none
}

fn lift(piece: Piece) {
  // Without this, the end of the drag would also count as a tap.
  @drag.capture_in(document.body)
  @held = piece
  follow()
}

fn follow() {
  match @held {
    some(:marker(marker)) => aim_marker(marker)
    some(:arc(arc)) => aim_arc(arc)
    none => {}
  }
}

fn aim_marker(marker: Size) {
  if @is_on_pin { return }

  board = page.rect("#board") else return
  from_center = Point {
    x: @pointer.x - board.x - board.width / 2.0,
    y: @pointer.y - board.y - board.height / 2.0,
  }

  @angle = from_center.degrees()
  @pending = :move(marker, landing_gap(game.round.division, marker, @angle))
}

fn aim_arc(arc: Size) {
  owner = Penguin.all.first_where(penguin => is_over("#penguin-{penguin.name}"))
  @pending = if owner is not none or is_over("#egg") { :give(arc, owner) } else { none }
}

fn is_over(selector: Str) -> Bool {
  box = page.rect(selector) else return false
  box.x <= @pointer.x <= box.x + box.width and box.y <= @pointer.y <= box.y + box.height
}

fn put_down() {
  if @pending is some(step) { game.play(step) } else { let_go() }
}
