// The penguins who stand round the nest, with what each one has and says.
import ../art/pebble { PebbleIcon }
import ../art/penguin { Portrait }
import ../rules/fairness { count_owned }
import ../rules/ring { Color, Penguin }
import ../rules/squawk { mood_of, remark_of }
import ../state/game
import ../state/hand

live shown = hand.shown

pub view Flock() {
  for penguin in @shown.ring.flock() { <Claimant penguin={penguin}/> }
}

view Claimant(penguin: Penguin) {
  live mood = mood_of(@shown, penguin)
  live remark = remark_of(@shown, penguin)

  <section
    id="penguin-{penguin.name}"
    class="claimant owner-{penguin.name}"
    aria-label={penguin.label}
  >
    <p class="remark remark-{@mood.name}" aria-live="polite">{keep_counts_together(@remark)}</p>
    <div class="figure">
      // The key replays the penguin's flapping whenever it has something new to say.
      <Portrait key={@remark} penguin={penguin} mood={@mood} is_dancing={game.is_won}/>
      <span class="name">{penguin.label}</span>
    </div>
    <div class="tallies">
      for color in @shown.ring.colors() {
        <Tally
          color={color}
          count={count_owned(@shown, penguin, color)}
          share={@shown.ring.share(color)}
        />
      }
    </div>
    if hand.held_arc is some(arc) {
      <button
        class="drop-target"
        class.aimed-at={hand.pending == :give(arc, penguin)}
        aria-label="Give the arc to {penguin.label}"
        on.click={hand.give_to(penguin)}
      ></button>
    }
  </section>
}

// A no-break space stops a line from ending in the middle of "2 red".
fn keep_counts_together(words: Str) -> Text {
  var joined: Text = words
  for color in Color.all {
    joined = joined.replace(" {color.name}", "\u{a0}{color.name}")
  }

  joined
}

// A slot for each pebble that a penguin is owed, and a count of any extras. A phone hasn't room for
// those, and shows a score such as "1/3".
view Tally(color: Color, count: Int, share: Int) {
  <div class="tally tally-{color.name}" role="img" aria-label="{count} of {share} {color.name}">
    for slot in 0..share {
      <span class="slot" class.filled={slot < count}><PebbleIcon color={color}/></span>
    }
    <b class="extra">
      if count > share { "+{count - share}" }
    </b>
    <span class="score" class.exact={count == share} class.over={count > share}>
      <PebbleIcon color={color}/>"{count}/{share}"
    </span>
  </div>
}
