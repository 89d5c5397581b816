// Looks for fair ways to cut a ring. Nothing here is proved, so puzzle.stet checks what it finds.
must not panic

import ./division { Marker }
import ./ring { Color, Penguin, Ring, Share, max_pebbles }

part proofs/walk

// A walk round the ring that hands out each pebble as it comes to it. Penguins are interchangeable,
// so the walk serves them in order, starting with penguin 0, and their names are shuffled
// afterward.
type Walk {
  pebbles: List<Color>,
  // What each penguin is still owed, by color and in all.
  owed: List<List<Share>>,
  owed_in_all: List<Int>,
  // Who has each pebble that's been passed.
  owners: List<Size> = [],
  found: List<List<Size>> = [],
}
  claim @owners.size <= @pebbles.size <= max_pebbles and @owed.size == @owed_in_all.size <= 4
  claim every row in @owed { row.size == Color.all.size }
  claim every penguin, row in @owed { @owed_in_all[penguin] == row.sum() }
  claim @owners.all(owner => owner < @owed.size)
  claim every deal in @found {
    deal.size == @pebbles.size and deal.all(owner => owner < @owed.size)
  }

// Every fair way to cut the ring in at most this many places.
pub fn fair_cuts(ring: Ring, allowance: Int) -> List<List<Marker>> {
  shares = Color.all.map(color => ring.share(color))
  var walk = Walk {
    pebbles: ring.pebbles,
    owed: List.filled(ring.flock_size, shares),
    owed_in_all: List.filled(ring.flock_size, shares.sum()),
  }

  walk.give_next_to(0, 1, allowance)

  namings = orders_of(ring.flock())
  walk.found.flat_map(owners => namings.map(names => markers_for(owners, names)))
}

// Gives a penguin the next pebble, tries every way to go on from there, and takes the pebble back.
// `served` is how many penguins then have something.
fn Walk.give_next_to(edit self, penguin: Size, served: Int, cuts_left: Int) {
  require @owners.size < @pebbles.size <= max_pebbles,
    penguin < @owed.size,
    0 <= served <= @owed.size
  decreases @pebbles.size - @owners.size
  claim identical(self, Walk { ..old self, found: @found })
  claim every deal in old @found { @found.has(deal) }
  claim every deal: List<Size> {
    if (old self).leads_to(deal, penguin, served, cuts_left) { @found.has(deal) }
  }

  color = Int(@pebbles[@owners.size])
  if @owed[penguin][color] == 0 or @cuts_needed_after(penguin) > cuts_left { return }

  @owed[penguin][color] -= 1
  @owed_in_all[penguin] -= 1
  @owners.push(penguin)

  if @owners.size == @pebbles.size {
    @found.push(@owners)
  } else {
    spec here = self
    prove every deal: List<Size> {
      if (old self).leads_to(deal, penguin, served, cuts_left) {
        deal[here.owners.size] < min(served + 1, @owed.size)
          and here.leads_to(
            deal,
            deal[here.owners.size],
            max(served, deal[here.owners.size] + 1),
            cuts_left - Int(deal[here.owners.size] != penguin),
          )
      }
    }

    for next in 0..min(served + 1, @owed.size) {
      invariant identical(self, Walk { ..here, found: @found })
      invariant every deal in old @found { @found.has(deal) }
      invariant every deal: List<Size> {
        if (old self).leads_to(deal, penguin, served, cuts_left) and deal[here.owners.size] < next {
          @found.has(deal)
        }
      }

      @give_next_to(next, max(served, next + 1), cuts_left - Int(next != penguin))
    }
  }

  @owners.pop()
  @owed_in_all[penguin] += 1
  @owed[penguin][color] += 1
}

// It takes a cut to reach each other penguin who's still owed something, and one to get back to
// penguin 0, whose arc the ring began with.
fn Walk.cuts_needed_after(self, penguin: Size) -> Int {
  claim 0 <= result <= 4
  claim every deal: List<Size> {
    if @is_settled_by(deal, penguin) { result <= cuts_after(deal, @owners.size) }
  }

  var others = 0
  for other in 1..@owed_in_all.size {
    invariant 0 <= others < other
    invariant every deal: List<Size> {
      if @is_settled_by(deal, penguin) {
        others
          <= Int(1 < other and is_waiting(deal, @owners.size, 1))
            + Int(2 < other and is_waiting(deal, @owners.size, 2))
            + Int(3 < other and is_waiting(deal, @owners.size, 3))
      }
    }

    prove if @owed_in_all[other] > 0 {
      any color: Color { @owed[other][Int(color)] > 0 }
    }

    if other != penguin and @owed_in_all[other] > 0 { others += 1 }
  }

  prove every deal: List<Size> {
    if @is_settled_by(deal, penguin) {
      (others == 0 and penguin == 0) or others + 1 <= cuts_after(deal, @owners.size)
    }
  } by {
    each_waiting_penguin_takes_a_cut(deal, @owners.size)
  }

  if others == 0 and penguin == 0 { 0 } else { others + 1 }
}

// A marker goes wherever two neighboring pebbles have different owners.
fn markers_for(owners: [Size], names: [Penguin]) -> List<Marker> {
  proved require owners.all(owner => owner < names.size)

  var markers = List<Marker>()
  for gap, owner in owners {
    if owner != owners[(gap + owners.size - 1) % owners.size] {
      markers.push(Marker { gap, owner: names[owner] })
    }
  }

  markers
}

fn orders_of(penguins: [Penguin]) -> List<List<Penguin>> {
  require penguins.size <= 4
  decreases penguins.size
  claim every order in result { order.size == penguins.size }
  proved require penguins.all_distinct(it => it)

  if penguins.is_empty() { return [[]] }
  penguins.flat_map(last => {
    orders_of(penguins.filter(other => other != last)).map(order => order + [last])
  })
}
