// Which nests the player has settled. This is saved in the browser.
import json { Json }
import storage
import ../rules/nests { Nest }
import ../rules/ring { Ring }
import ../rules/star { Standing, better_of }

// The keys are the nests' titles.
data Saved { standings: Map<Text, Standing> = Map() }
Saved is Json

live saved = storage.slot("pebble-truce-progress", Saved {})

pub live settled_count = nests.all.count(nest => standing_of(nest) != :disputed)
pub live first_disputed: Nest? = nests.all.first_where(nest => standing_of(nest) == :disputed)

pub fn standing_of(nest: Nest) -> Standing { @saved.value.standings.get(nest.title) else :disputed }

// A star that's been earned is kept, even if the nest is played again with hints.
pub fn record_truce(ring: Ring, standing: Standing) {
  title = nests.all[nests.position_of(ring) else return].title
  @saved.change(it => {
    it.standings[title] = better_of(it.standings.get(title) else :disputed, standing)
  })
}
