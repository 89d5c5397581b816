import ./art/scenery { Scenery }
import ./views/board { Board }

view Page() {
  <div class="page">
    <Scenery/>
    <header>
      <h1>"The Penguins’ Pebble Truce"</h1>
    </header>
    <main>
      <div class="colony">
        <div class="nest"><Board/></div>
      </div>
    </main>
  </div>
}
