import site
import widgets/toasts
import ./art/scenery { Scenery }
import ./state/game
import ./state/keys
import ./state/speaker { BrowserSpeaker, Speaker }
import ./state/unfinished
import ./views/arc { CarriedArc }
import ./views/board { Board }
import ./views/controls { Controls }
import ./views/flock { Flock }
import ./views/heading { Heading }

// This lets the page be served from any folder.
const config = site.Config { base: "./" }

// Only a move replaces or erases the board that a ring comes back with.
claim never uses unfinished.keep except [game.make_move]
claim never uses unfinished.forget except [game.make_move]

with Speaker = BrowserSpeaker {}

view Page() {
  <div class="page" on.keydown={keys.press(event)}>
    <Scenery/>
    <Heading/>
    <main>
      <div class="colony" class.crowded={game.round.division.ring.flock_size > 2}>
        <div class="nest"><Board/></div>
        <Flock/>
      </div>
      <Controls/>
    </main>
    <CarriedArc/>
    <toasts.ToastList/>
  </div>
}
