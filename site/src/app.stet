import ./art/scenery { Scenery }
import ./state/game
import ./state/keys
import ./views/arc { CarriedArc }
import ./views/board { Board }
import ./views/controls { Controls }
import ./views/flock { Flock }

view Page() {
  <div class="page" on.keydown={keys.press(event)}>
    <Scenery/>
    <header>
      <h1>"The Penguins’ Pebble Truce"</h1>
    </header>
    <main>
      <div class="colony" class.crowded={game.round.division.ring.flock_size > 2}>
        <div class="nest"><Board/></div>
        <Flock/>
      </div>
      <Controls/>
    </main>
    <CarriedArc/>
  </div>
}
