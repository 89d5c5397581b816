// The dialog in which to choose a nest.
import ../art/egg { Egg }
import ../art/rim { Rim }
import ../rules/grade { Grade }
import ../rules/nests
import ../rules/ring { Ring }
import ../rules/star { Standing }
import ../state/address
import ../state/explore
import ../state/game
import ../state/progress
import ../state/your_nests
import ./flock_buttons { FlockButtons }
import ./panel { Panel }

pub view Picker(on.close) {
  <Panel title="The colony" on.close={on.close()}>
    <Explore on.find={on.close()}/>
    <h4>"The twelve"</h4>
    <p id="settled">
      "{progress.settled_count} of {nests.all.size} nests settled. A truce with no hints earns a star."
    </p>
    <div id="twelve" class="nests">
      for at, nest in nests.all {
        <Choice
          id="nest-{at + 1}"
          title="{at + 1}. {nest.title}"
          ring={nest.ring}
          grade={nests.grades[at]}
          standing={progress.standing_of(nest)}
          on.click={on.close()}
        />
      }
    </div>
    <YourNests on.choose={on.close()}/>
  </Panel>
}

view Explore(on.find) {
  <section id="explore" aria-labelledby="explore-title">
    <h4 id="explore-title">"Explore"</h4>
    <div class="row">
      <div class="row">
        <span aria-hidden="true">"Penguins"</span>
        <FlockButtons chosen={explore.choice.flock_size} on.choose={explore.choose_flock(value)}/>
      </div>
      <div class="segmented" role="group" aria-label="Grade">
        for grade in Grade.all {
          <button
            aria-pressed={explore.choice.grade == grade}
            on.click={explore.choose_grade(grade)}
          >
            {grade.label}
          </button>
        }
      </div>
      <button class="primary" on.click={if explore.open_new_nest(explore.choice) { on.find() }}>
        "Find a nest"
      </button>
    </div>
  </section>
}

view YourNests(on.choose) {
  <section id="yours" aria-labelledby="yours-title">
    <h4 id="yours-title">"Your nests"</h4>
    if your_nests.entries.is_empty() {
      <p>
        "None yet. Find a nest, or play one that you’ve built or been sent, and it’s kept here."
      </p>
    } else {
      <p>"{your_nests.settled_count} of {your_nests.entries.size} settled"</p>
      <div class="nests">
        for entry in your_nests.entries key entry.ring.key() {
          <Choice
            ring={entry.ring}
            grade={entry.grade}
            standing={entry.standing}
            on.click={on.choose()}
          />
        }
      </div>
    }
  </section>
}

view Choice(ring: Ring, grade: Grade?, standing: Standing, title: Str? = none, ...a) {
  <a href={address.link_to(ring)} aria-current={if ring == game.round.puzzle.ring { "page" }} ...>
    <svg class="picture" viewBox="-320 -320 640 640" aria-hidden="true">
      <Rim pebbles={ring.pebbles}/>
      <g transform="scale(1.6)"><Egg is_hatched={standing != :disputed}/></g>
    </svg>
    if title is some(words) { <b>{words}</b> }
    <small>
      "{ring.flock_size} penguins · " <span class="grade">{grade?.label else "…"}</span>
    </small>
    <small class="standing standing-{standing.name}">{standing.label}</small>
  </a>
}
