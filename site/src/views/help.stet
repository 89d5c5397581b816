import widgets/shortcuts
import ../state/keys
import ./panel { Panel }

pub view Help(on.close) {
  <Panel title="How to play" on.close={on.close()}>
    <p>
      "The penguins are tired of robbing each other, and have agreed to divide one nest’s rim. "
      "Each must get the same number of every color, and the pebbles have to stay in order."
    </p>
    <ol>
      <li>
        <b>"Slide the markers"</b> " round the ring to cut it into arcs. You have just enough."
      </li>
      <li>
        <b>"Drag each arc to a penguin,"</b>
        " who may take several. The egg takes an arc back. If you’d rather not drag, tap a marker "
        "or an arc, and then where it should go."
      </li>
      <li><b>"Listen to the squawks,"</b> " and keep adjusting until there are none."</li>
    </ol>
    <p>"A hint shows one step toward the fair division that’s closest to yours."</p>
    <h4>"Pins"</h4>
    <p id="pins">
      "If you’re sure of a marker, tap it and press " <b>"Pin"</b>
      ". It gets a square head, and stays in its gap until you tap it and press " <b>"Unpin"</b>
      ", or start over. Pins cost no star. Hints work around them, and tell you if no truce keeps "
      "them all."
    </p>
    <h4>"Grades"</h4>
    <p id="grades">
      "A placing is a choice of gaps for all your markers, and it works if its arcs can be given out "
      "fairly. A ring is "
      <b>"Gentle"</b>
      " if at least 1 placing in 250 works, or else "
      <b>"Tricky"</b>
      " if at least 1 in 5,000 does. Any other ring is " <b>"Fierce"</b> "."
    </p>
    <h4>"With a keyboard"</h4>
    <p>
      "Tab to a marker, and move it with the arrow keys, or press P to pin or unpin it. Tab to an "
      "arc, and press a penguin’s initial to give it away, or Backspace to take it back."
    </p>
    <shortcuts.Sheet commands={keys.commands}/>
    <h4>"Why so few cuts?"</h4>
    <p>
      "In 1987, Noga Alon proved that however long a necklace is, thieves can share it fairly with "
      "(thieves − 1) × colors cuts, once it’s unclasped. The page searches each ring for the very "
      "fewest, and that’s your allowance."
    </p>
  </Panel>
}
